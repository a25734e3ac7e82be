# Sandbags Before the Water

An HTTP service on Postgres that follows empty bags, sand and filled bags to the weak spots of a
dike, and schedules deliveries before rising water closes the roads.
