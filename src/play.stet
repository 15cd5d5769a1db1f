// A finished game, as a cabinet reports it.
import time

pub const max_score = 999_999_999_999_999_999

pub type Score = Int where 0 <= it <= max_score
pub type Venue = u32 where it >= 1
pub type Initials = Text where it.size == 3 and it.bytes.all(c => c is ' '..='~')

// In seconds since 1970, up to the end of the year 9999.
pub const max_time = time.max_millis / 1000
pub type UnixTime = Int where 0 <= it <= max_time

pub fn unix_time(now: Moment) -> UnixTime {
  UnixTime.of(now.seconds()) else panic("the clock is between 1970 and 9999")
}

// Each cabinet numbers its own plays.
pub data PlayId { venue: Venue, cabinet: u32, number: u64 }
pub PlayId is Ordered

pub const lowest_id = PlayId { venue: 1, cabinet: 0, number: 0 }

// Two scores are comparable only if all of these match. Each game packs its difficulty settings
// into `difficulty` in its own way, and the server only compares them.
pub data Rules { game: u32, difficulty: u32, continues: u16 }
pub Rules is Ordered

pub data Play { rules: Rules, score: Score, initials: Initials, played_at: UnixTime }
