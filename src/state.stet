// The saved plays, the one way to add to them, and the boards that they make up.
import server/saved_state
import server/store
import ./board { Board, local_board, season_of, world_board }
import ./play { Play, PlayId, Score, UnixTime, unix_time }

// The store keeps an index as a counted search tree, so it counts a range without visiting it. A
// board is one such range, with the highest score first, and then the earliest to set it.
pub data PlayIndexes { places: store.Index<(Board, Int, UnixTime)> }

pub PlayIndexes is store.Indexes<PlayId, Play> {
  fn add_keys(edit self, id: PlayId, play: Play) {
    // A play has one place on each of its two boards, and no other.
    claim every place: Place {
      @places.has(place)
        == ((old @places).has(place)
          or (place.0.has(id, play) and place.1 == -play.score and place.2 == play.played_at))
    }

    @places.add((local_board(id, play), -play.score, play.played_at))
    @places.add((world_board(play), -play.score, play.played_at))
  }
}

pub type State {
  pub readonly plays: store.Table<PlayId, Play, store.InMemory, PlayIndexes> = store.Table(),
}

pub State is store.Tables

pub fn State.new() -> State { State {} }

pub const database = saved_state.Database<State>.new()

pub State is saved_state.Stored {
  fn rules(before: State, after: State, edit tx: saved_state.Tx) {
    plays_are_kept = after.plays.all_old_rows(before.plays, _ => false)
    kept_plays = tx.keeps_rule("a play is never changed or removed", plays_are_kept)
    proved require kept_plays
  }
}

// ## Entering a play

// How far a cabinet's clock may run ahead of the server's.
const max_clock_lead = 5m

// No game was played on this service before 2020-01-01 00:00 UTC, so an earlier time is from a
// clock that was reset. This isn't part of Play's type, since saved plays may have such times.
const service_began = 1_577_836_800

pub type Verdict = new | resent | number_taken | wrong_clock

// The time isn't compared, since a cabinet whose clock was corrected may give the same play another
// one. If it were told that the number is taken, it would enter the play again under a new number.
fn is_resend(first: Play, play: Play) -> Bool {
  play.rules == first.rules and play.score == first.score and play.initials == first.initials
}

// Whether this play is saved under this number, though perhaps with another time.
pub spec fn State.has_copy_of(self, id: PlayId, play: Play) -> Bool {
  @plays.row(id) is some(saved) and saved == Play { ..play, played_at: saved.played_at }
}

pub spec fn State.has_other_than(self, id: PlayId, play: Play) -> Bool {
  @plays.row(id) is not none and not @has_copy_of(id, play)
}

spec fn has_possible_time(play: Play, now: Moment) -> Bool {
  play.played_at >= 1_577_836_800
    and Moment.from_seconds(play.played_at) <= now + 5m
    and season_of(play.played_at).has_begun_by(now)
}

pub fn State.judge(self, id: PlayId, play: Play, now: Moment) -> Verdict {
  // A copy of a saved play is recognized whatever its time, and no other play is mistaken for one.
  claim (result is :resent) == @has_copy_of(id, play)
  claim (result is :number_taken) == @has_other_than(id, play)

  // A play is new exactly when its number is unused and its time is possible.
  claim (result is :new) == (@plays.row(id) is none and has_possible_time(play, now))

  if @plays.get(id) is some(first) {
    return if is_resend(first, play) { :resent } else { :number_taken }
  }

  if play.played_at < service_began { return :wrong_clock }
  if Moment.from_seconds(play.played_at) > now + max_clock_lead { return :wrong_clock }
  if season_of(play.played_at) > season_of(unix_time(now)) { return :wrong_clock }
  :new
}

// Adds the play if it's new.
pub fn State.enter(edit self, id: PlayId, play: Play, now: Moment) -> Verdict {
  // A play is entered exactly when its number is unused and its time is possible.
  claim (result is :new) == ((old @plays).row(id) is none and has_possible_time(play, now))

  // Nobody has played in a season that hasn't begun, whatever their cabinet's clock says.
  claim if result is :new { season_of(play.played_at).has_begun_by(now) }

  // Nor has anybody played in a season from before the service began.
  claim if result is :new { season_of(play.played_at).year >= 2020 }

  // It's entered as it was sent, and no other play is touched.
  claim if result is :new {
    @plays.row(id) == play and @plays.differs_only_at(old @plays, id)
  } else {
    identical(self, old self)
  }

  // A copy of a saved play is recognized whatever its time, and no other play is mistaken for one.
  claim (result is :resent) == (old self).has_copy_of(id, play)
  claim (result is :number_taken) == (old self).has_other_than(id, play)

  verdict = @judge(id, play, now)
  if verdict is :new { @plays.insert(id, play) }
  verdict
}

// ## A board's ranges in the index

type Place = (Board, Int, UnixTime)
type Places = store.Iter<PlayId, Play, store.InMemory, store.ByIndex<Place>>

fn board_prefix(board: Board) -> store.Prefix<Place> {
  claim every place: Place { result.covers(place) == (place.0 == board) }

  board
}

fn score_prefix(board: Board, score: Score) -> store.Prefix<Place> {
  claim every place: Place {
    if place.0 == board { comes_before(place, result) == (place.1 < -score) }
  } by {
    higher_scores_come_first(board, score, place)
  }

  (board, -score)
}

spec fn comes_before(place: Place, prefix: store.Prefix<Place>) -> Bool { prefix.follows(place) }

proof fn higher_scores_come_first(board: Board, score: Score, place: Place) {
  claim if place.0 == board { comes_before(place, (board, -score)) == (place.1 < -score) }
}

fn State.places_on(self, board: Board) -> Places {
  // It has all of the board's plays, and no others.
  claim if result.keys() returns ids {
    every id: PlayId {
      ids.has(id) == (@plays.row(id) is some(play) and board.has(id, play))
    }
  }

  @plays.all_by(it => it.places).under(board_prefix(board))
}

fn State.places_above(self, board: Board, score: Score) -> Places {
  // It has all of the board's plays with a higher score, and no others.
  claim if result.keys() returns ids {
    every id: PlayId {
      ids.has(id) == (@plays.row(id) is some(play) and board.has(id, play) and play.score > score)
    }
  }

  @places_on(board).before(score_prefix(board, score))
}

// ## Counting

pub spec fn State.plays_on(self, board: Board) -> [(PlayId, Play)] {
  @plays.entries().filter(((id, play)) => board.has(id, play))
}

// The store's count of each range is the number of plays in it. Its documentation says so, but it
// makes no claim about counting an index. So the claims on ranks have this as their condition, and
// state.tests tests it.
pub spec fn State.store_counts_right(self) -> Bool {
  opaque
  every board: Board {
    (if @places_on(board) returns places { @is_counted_right(places) }) and every score: Score {
      if @places_above(board, score) returns places { @is_counted_right(places) }
    }
  }
}

spec fn State.is_counted_right(self, places: Places) -> Bool {
  places.keys() returns _
    and places.count() == @plays.entries().count(((id, _)) => places.keys().has(id))
}

pub fn State.board_size(self, board: Board) -> Size {
  claim if @store_counts_right() { result == @plays_on(board).size }

  places = @places_on(board)
  prove if @store_counts_right() { @is_counted_right(places) } by { unfold @store_counts_right() }
  places.count()
}

pub fn State.count_above(self, board: Board, score: Score) -> Size {
  claim if @store_counts_right() {
    result == @plays_on(board).count(((_, play)) => play.score > score)
  }

  places = @places_above(board, score)
  prove if @store_counts_right() { @is_counted_right(places) }
  places.count()
}

// ## Finding plays

// The nearest plays with a higher score, nearest first.
pub fn State.plays_above(self, board: Board, score: Score, limit: u8) -> List<(PlayId, Play)> {
  claim every (id, play) in result {
    @plays.row(id) == play and board.has(id, play) and play.score > score
  }

  claim every j in 0..result.size {
    every i in 0..j { result[i].1.score <= result[j].1.score }
  }

  // A play is only left out if the list is full, and it's no nearer than any in it.
  claim every id: PlayId {
    if @plays.row(id) is some(play)
        and board.has(id, play)
        and play.score > score
        and not result.map(row => row.0).has(id) {
      result.size == limit and every (_, found) in result { found.score <= play.score }
    }
  }

  @places_above(board, score).reversed().limit(limit).to_list()
}

// The first plays with this score or a lower one, in the board's order.
pub fn State.plays_from(self, board: Board, score: Score, limit: u8) -> List<(PlayId, Play)> {
  claim every (id, play) in result {
    @plays.row(id) == play and board.has(id, play) and play.score <= score
  }

  claim every j in 0..result.size {
    every i in 0..j { result[i].1.score >= result[j].1.score }
  }

  // A play is only left out if the list is full, and it's no nearer than any in it.
  claim every id: PlayId {
    if @plays.row(id) is some(play)
        and board.has(id, play)
        and play.score <= score
        and not result.map(row => row.0).has(id) {
      result.size == limit and every (_, found) in result { found.score >= play.score }
    }
  }

  @places_on(board).from(score_prefix(board, score)).limit(limit).to_list()
}

// A walk along a board meets each play once. Like `store_counts_right`, this is documented by the
// store but not claimed, so it's a condition here, and state.tests tests it.
pub spec fn State.store_repeats_none(self) -> Bool {
  opaque
  every board: Board {
    every score: Score {
      every limit: u8 {
        if @plays_from(board, score, limit) returns found { found.all_distinct(row => row.0) }
      }
    }
  }
}

pub fn State.top_score(self, board: Board) -> Score? {
  @places_on(board).limit(1).values().first()?.score
}
