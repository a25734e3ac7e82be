// The names, quantities and times that come in with requests. Their limits are far above any real
// dike's.

const name_characters = ascii_set("abcdefghijklmnopqrstuvwxyz0123456789-")

// What the authority calls a depot, a site or anything else that has a path of its own.
pub type Name = Text where is_name(it), "must be 1 to 60 lower-case letters, digits or hyphens"

fn is_name(text: Str) -> Bool {
  1 <= text.size <= 60 and text.bytes.all(byte => name_characters.has(byte))
}

pub type BagsPerHour = Int where 0 <= it <= 1_000_000
pub type PlacingRate = Int where 1 <= it <= 1_000_000  // In bags an hour.

// 1 is the most important.
pub type Priority = Int where 1 <= it <= 3

// A height in centimetres above NAP, the Dutch datum. Much of the country is below it.
pub type Elevation = Int where -100_000 <= it <= 100_000

pub type WallHeight = Int where 1 <= it <= 10_000
pub type Metres = Int where 1 <= it <= 100_000
pub type BagsPerMetre = Int where 1 <= it <= 100_000
pub type KgPerBag = Int where 1 <= it <= 10_000

pub type Minutes = Int where 1 <= it <= 1440
pub type WholeMinute = Moment where it.micros() % 60_000_000 == 0, "must be a whole minute"

// A Moment is at most this far from 1970, which is about 18,000 years, and its arithmetic stops at
// those ends. `stet doc Moment` gives the number.
pub const clock_reach_micros = 1 << 59

// The clock's last whole second, which stands for no deadline.
pub const end_of_time = Moment.from_seconds(clock_reach_micros / 1_000_000)

// The bags in one truck or one record.
pub type Bags = Int where 1 <= it <= 100_000_000

// What's in stock, in bags or in kilograms.
pub type Amount = Int where 0 <= it <= 1_000_000_000_000
