// Seconds since the start of 1970, up to the end of the year 9999.
pub type Instant = Int where 0 <= it <= 253_402_300_799
