// Which boards a play competes on.
import time
import ./play { Play, PlayId, Rules, UnixTime }

// A season is a quarter of the year, in UTC.
pub type Quarter = Int where 1 <= it <= 4
pub data Season { year: time.Year, quarter: Quarter }
pub Season is Ordered

pub fn season_of(played_at: UnixTime) -> Season {
  date = time.date(Moment.from_seconds(played_at))
  Season { year: date.year, quarter: (date.month + 2) / 3 }
}

// No venue has this number. It stands in for an optional venue, which a key can't hold.
const every_venue = 0

pub data Board { season: Season, rules: Rules, venue: u32 }
pub Board is Ordered

pub fn local_board(id: PlayId, play: Play) -> Board {
  Board { season: season_of(play.played_at), rules: play.rules, venue: id.venue }
}

pub fn world_board(play: Play) -> Board {
  Board { season: season_of(play.played_at), rules: play.rules, venue: every_venue }
}
