// Which boards a play competes on.
import time
import ./play { Play, PlayId, Rules, UnixTime }

// A season is a quarter of the year, in UTC.
pub type Quarter = Int where 1 <= it <= 4
pub data Season { year: time.Year, quarter: Quarter }
pub Season is Ordered

pub fn season_of(played_at: UnixTime) -> Season {
  // The play's date is in its season's year, and in one of its three months.
  spec day = time.date(Moment.from_seconds(played_at))
  claim result.year == day.year and 3 * result.quarter - 2 <= day.month <= 3 * result.quarter

  date = time.date(Moment.from_seconds(played_at))
  Season { year: date.year, quarter: (date.month + 2) / 3 }
}

pub spec fn Season.has_begun_by(self, now: Moment) -> Bool {
  today = time.date(now)
  @year < today.year or (@year == today.year and 3 * @quarter - 2 <= today.month)
}

// No venue has this number. It stands in for an optional venue, which a key can't hold.
pub const every_venue = 0

pub data Board { season: Season, rules: Rules, venue: u32 }
pub Board is Ordered

pub fn local_board(id: PlayId, play: Play) -> Board {
  Board { season: season_of(play.played_at), rules: play.rules, venue: id.venue }
}

pub fn world_board(play: Play) -> Board {
  Board { season: season_of(play.played_at), rules: play.rules, venue: every_venue }
}

// Beside every board of plays is a board of players, which has just the best play of each.
pub type Ranking = plays | players

// A board's order is highest score, earliest time, and then lowest venue, cabinet and play number.
pub spec fn comes_first(id: PlayId, play: Play, other_id: PlayId, other: Play) -> Bool {
  if play.score != other.score { return play.score > other.score }
  if play.played_at != other.played_at { return play.played_at < other.played_at }
  if id.venue != other_id.venue { return id.venue < other_id.venue }
  if id.cabinet != other_id.cabinet { return id.cabinet < other_id.cabinet }
  id.number < other_id.number
}

pub fn precedes(id: PlayId, play: Play, other_id: PlayId, other: Play) -> Bool {
  claim result == comes_first(id, play, other_id, other)

  (-play.score, play.played_at, id) < (-other.score, other.played_at, other_id)
}

// ## Who competes with whom

pub spec fn are_comparable(play: Play, other: Play) -> Bool {
  play.rules.game == other.rules.game
    and play.rules.difficulty == other.rules.difficulty
    and play.rules.continues == other.rules.continues
    and season_of(play.played_at) == season_of(other.played_at)
}

// Whether one player made both, in one season and under the same rules.
pub spec fn have_one_player(id: PlayId, play: Play, other_id: PlayId, other: Play) -> Bool {
  are_comparable(play, other) and id.venue == other_id.venue and play.initials == other.initials
}

pub spec fn Board.has(self, id: PlayId, play: Play) -> Bool {
  self == local_board(id, play) or self == world_board(play)
}

// Two plays meet on a board exactly when they're comparable, and locally when they also share a
// venue.
pub proof fn only_comparable_plays_meet(id: PlayId, play: Play, other_id: PlayId, other: Play) {
  claim (world_board(play) == world_board(other)) == are_comparable(play, other)
  claim (local_board(id, play) == local_board(other_id, other))
    == (are_comparable(play, other) and id.venue == other_id.venue)
  claim local_board(id, play) != world_board(other)
}
