// The quantities that come in from callers. Their limits are well past those of any railway.
import json { Json }
import sql { Row }

// A place on a track, in meters from the line's zero. Meter n lies between posts n and n + 1.
pub type Post = Int where 0 <= it <= 20_000_000

pub const longest_distance = 50_000

// A distance to brake in, or to keep between signs, in meters.
pub type Distance = Int where 1 <= it <= longest_distance

pub const top_speed = 600

// A speed limit, in km/h.
pub type Speed = Int where 1 <= it <= top_speed

const start_of_year_1 = Moment.from_seconds(-62_135_596_800)
const start_of_year_10000 = Moment.from_seconds(253_402_300_800)

// A time from a caller. Replies give times in UTC, where a strict client only reads these years.
// A stored time is a plain Moment, since an old restriction may have one outside them.
pub type GivenTime = Moment
  where start_of_year_1 <= it < start_of_year_10000, "must be in the years 0001 to 9999 in UTC"

// The way that a train runs: toward higher posts, or toward lower ones.
pub type Direction = increasing | decreasing
pub Direction is Json
pub Direction is Row
