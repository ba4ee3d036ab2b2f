// Instants, counts and lengths of time. All are whole milliseconds, so the arithmetic is exact.
must not panic

// The end of the year 8999. That leaves room for any liftoff to be written with a four-digit year.
pub const last_instant = 221_845_391_999_999

// 9999:59:59.999, which is over a year.
pub const max_length = 10_000 * 3_600_000 - 1

// Milliseconds since the start of 1970, in UTC.
pub type Instant = Int where 0 <= it <= last_instant

// A count before liftoff. The count rises to 0 at liftoff, so T-00:00:10 is -10,000.
pub type Mark = Int where -max_length <= it < 0

// How long a planned hold lasts.
pub type Length = Int where 0 < it <= max_length
