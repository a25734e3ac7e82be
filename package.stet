stet 55 sha384:26ddffcae810c9e652173bd82c143449b901fbec22662ef3d37be99e9c436ea6b13803723d2f2c6d0cbd96cded67af8a

// All that this program may access.
limits src/main.stet
  may listen on ($HOST or 127.0.0.1):($PORT or 8080)
  may connect to $DATABASE_URL

  // One file says which rows a statement can reach. Plain SQL can reach any.
  only src/access may use server/tables
  nobody may use db.unchecked

  // A route takes a caller from src/access, whose token is checked again in the transaction.
  nobody may use http.SignedIn.admit, http.Staff.admit, http.MaybeStaff.admit, verbs.HasRole.admit

  // Crews change counts only by way of the ledger.
  only src/ledger may use src/access.entries_for_ledger, src/access.stocks_for_ledger
  only src/ledger may use src/access.walls_for_ledger, src/access.loads_for_ledger

  // One file writes the rest of a load, for a crew's record or for an officer's change.
  only src/load_rows may use src/access.loads_for_crew, src/access.loads_for_officer
