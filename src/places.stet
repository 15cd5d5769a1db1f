// A table of plays, and the boards that they make up.
import server/store
import ./board { Board, local_board, world_board }
import ./play { Play, PlayId, Score, UnixTime, lowest_id, max_score, max_time }

pub type Plays = store.Table<PlayId, Play, store.InMemory, PlayIndexes>

// The store keeps an index as a counted search tree, so it counts a range without visiting it. A
// board is one such range, with the highest score first, and then the earliest to set it.
pub data PlayIndexes { places: store.Index<Place> }

pub PlayIndexes is store.Indexes<PlayId, Play> {
  fn add_keys(edit self, id: PlayId, play: Play) {
    // A play has one place on each of its two boards, and no other.
    claim every place: Place {
      @places.has(place) == ((old @places).has(place) or is_place_of(place, id, play))
    }

    @places.add(place_on(local_board(id, play), play.score, play.played_at))
    @places.add(place_on(world_board(play), play.score, play.played_at))
  }
}

// ## Places

// An index has its lowest key first, so a score is negated to put the highest first.
type NegatedScore = Int

// A play's key in the index. This can't be a record, since the store only finds a range by a key's
// first parts if the key is a tuple.
type Place = (Board, NegatedScore, UnixTime)

fn place_on(board: Board, score: Score, played_at: UnixTime) -> Place { (board, -score, played_at) }

fn board_of(place: Place) -> Board {
  (board, _, _) = place
  board
}

spec fn score_of(place: Place) -> Int {
  (_, negated_score, _) = place
  -negated_score
}

spec fn is_place_of(place: Place, id: PlayId, play: Play) -> Bool {
  (board, negated_score, played_at) = place
  board.has(id, play) and negated_score == -play.score and played_at == play.played_at
}

// ## A board's ranges in the index

type Places = store.Iter<PlayId, Play, store.InMemory, store.ByIndex<Place>>

// The next three only convert a key's first parts to a prefix, which any call of the store would do
// by itself. They're here for their claims, which tell the proofs below what each prefix selects.

fn board_prefix(board: Board) -> store.Prefix<Place> {
  claim every place: Place { result.covers(place) == (board_of(place) == board) }

  board
}

fn score_prefix(board: Board, score: Score) -> store.Prefix<Place> {
  claim every place: Place {
    if board_of(place) == board { comes_before(place, result) == (score_of(place) > score) }
  } by {
    higher_scores_come_first(board, score, place)
  }

  (board, -score)
}

fn place_prefix(place: Place) -> store.Prefix<Place> {
  claim every other: Place {
    if board_of(other) == board_of(place) and score_of(other) > score_of(place) {
      comes_before(other, result)
    }
  } by {
    higher_places_come_first(place, other)
  }

  place
}

spec fn comes_before(place: Place, prefix: store.Prefix<Place>) -> Bool { prefix.follows(place) }

proof fn higher_scores_come_first(board: Board, score: Score, place: Place) {
  claim if board_of(place) == board {
    comes_before(place, (board, -score)) == (score_of(place) > score)
  }
}

proof fn higher_places_come_first(place: Place, other: Place) {
  claim if board_of(other) == board_of(place) and score_of(other) > score_of(place) {
    comes_before(other, place)
  }
}

fn places_on(plays: Plays, board: Board) -> Places {
  // It has all of the board's plays, and no others.
  claim if result.keys() returns ids {
    every id: PlayId {
      ids.has(id) == (plays.row(id) is some(play) and board.has(id, play))
    }
  }

  plays.all_by(it => it.places).under(board_prefix(board))
}

fn places_above(plays: Plays, board: Board, score: Score) -> Places {
  // It has all of the board's plays with a higher score, and no others.
  claim if result.keys() returns ids {
    every id: PlayId {
      ids.has(id) == (plays.row(id) is some(play) and board.has(id, play) and play.score > score)
    }
  }

  places_on(plays, board).before(score_prefix(board, score))
}

// ## Counting

pub spec fn plays_on(plays: Plays, board: Board) -> [(PlayId, Play)] {
  plays.entries().filter(((id, play)) => board.has(id, play))
}

// The store's count of each range is the number of plays in it. Its documentation says so, but it
// makes no claim about counting an index. So the claims on ranks have this as their condition, and
// places.tests tests it.
pub spec fn store_counts_right(plays: Plays) -> Bool {
  opaque
  every board: Board {
    (if places_on(plays, board) returns places { is_counted_right(plays, places) })
      and every score: Score {
        if places_above(plays, board, score) returns places { is_counted_right(plays, places) }
      }
  }
}

spec fn is_counted_right(plays: Plays, places: Places) -> Bool {
  places.keys() returns _
    and places.count() == plays.entries().count(((id, _)) => places.keys().has(id))
}

pub fn board_size(plays: Plays, board: Board) -> Size {
  claim if store_counts_right(plays) { result == plays_on(plays, board).size }

  places = places_on(plays, board)
  prove if store_counts_right(plays) { is_counted_right(plays, places) } by {
    unfold store_counts_right(plays)
  }

  places.count()
}

pub fn count_above(plays: Plays, board: Board, score: Score) -> Size {
  claim if store_counts_right(plays) {
    result == plays_on(plays, board).count(((_, play)) => play.score > score)
  }

  places = places_above(plays, board, score)
  prove if store_counts_right(plays) { is_counted_right(plays, places) }
  places.count()
}

// ## Finding plays

// The nearest plays with a higher score, nearest first.
pub fn plays_above(plays: Plays, board: Board, score: Score, limit: u8) -> List<(PlayId, Play)> {
  claim every (id, play) in result {
    plays.row(id) == play and board.has(id, play) and play.score > score
  }

  claim every j in 0..result.size {
    every i in 0..j { result[i].1.score <= result[j].1.score }
  }

  // A play is only left out if the list is full, and it's no nearer than any in it.
  claim every id: PlayId {
    if plays.row(id) is some(play)
        and board.has(id, play)
        and play.score > score
        and not result.map(row => row.0).has(id) {
      result.size == limit and every (_, found) in result { found.score <= play.score }
    }
  }

  places_above(plays, board, score).reversed().limit(limit).to_list()
}

// The first plays with this score or a lower one, in the board's order.
pub fn plays_from(plays: Plays, board: Board, score: Score, limit: u8) -> List<(PlayId, Play)> {
  claim every (id, play) in result {
    plays.row(id) == play and board.has(id, play) and play.score <= score
  }

  claim every j in 0..result.size {
    every i in 0..j { result[i].1.score >= result[j].1.score }
  }

  // A play is only left out if the list is full, and it's no nearer than any in it.
  claim every id: PlayId {
    if plays.row(id) is some(play)
        and board.has(id, play)
        and play.score <= score
        and not result.map(row => row.0).has(id) {
      result.size == limit and every (_, found) in result { found.score >= play.score }
    }
  }

  places_on(plays, board).from(score_prefix(board, score)).limit(limit).to_list()
}

// A walk along a board meets each play once. Like `store_counts_right`, this is documented by the
// store but not claimed, so it's a condition here, and places.tests tests it.
pub spec fn store_repeats_none(plays: Plays) -> Bool {
  opaque
  every board: Board {
    every score: Score {
      every limit: u8 {
        if plays_from(plays, board, score, limit) returns found { found.all_distinct(row => row.0) }
      }
    }
  }
}

pub fn top_score(plays: Plays, board: Board) -> Score? {
  places_on(plays, board).limit(1).values().first()?.score
}

// ## Finding a position
// The store can count the plays before a key, but can only reach a position by walking to it. So
// these search by halves for each part of the key in turn, in under 230 counts on any board.

// The plays that follow the board's first `skipped`, in its order.
pub fn plays_at(plays: Plays, board: Board, skipped: Size, limit: u8) -> List<(PlayId, Play)> {
  require skipped < board_size(plays, board)

  claim result.size <= limit
  claim every (id, play) in result { plays.row(id) == play and board.has(id, play) }
  claim every j in 0..result.size {
    every i in 0..j { result[i].1.score >= result[j].1.score }
  }

  place = place_at(plays, board, skipped)
  first = tied_id_at(plays, place, skipped - count_before(plays, place))
  tied = tied_plays_from(plays, place, first, limit)
  tied + plays_after(plays, place, limit - u8(tied.size))
}

fn tied_plays_from(plays: Plays, place: Place, first: PlayId, limit: u8) -> List<(PlayId, Play)> {
  claim result.size <= limit
  claim every (id, play) in result {
    plays.row(id) == play and board_of(place).has(id, play) and play.score == score_of(place)
  }

  plays.all_with_key(it => it.places, place).from(first).limit(limit).to_list()
}

fn plays_after(plays: Plays, place: Place, limit: u8) -> List<(PlayId, Play)> {
  claim result.size <= limit
  claim every (id, play) in result {
    plays.row(id) == play and board_of(place).has(id, play) and play.score <= score_of(place)
  }

  claim every j in 0..result.size {
    every i in 0..j { result[i].1.score >= result[j].1.score }
  }

  places_on(plays, board_of(place)).after(place_prefix(place)).limit(limit).to_list()
}

fn count_before(plays: Plays, place: Place) -> Size {
  places_on(plays, board_of(place)).before(place).count()
}

fn place_at(plays: Plays, board: Board, skipped: Size) -> Place {
  claim result.0 == board

  score = max_score
    - Int(highest(max_score, n => count_above(plays, board, max_score - Int(n)) <= skipped))
  time = highest(u64(max_time), n => count_before(plays, place_on(board, score, Int(n))) <= skipped)
  place_on(board, score, Int(time))
}

fn count_tied_before(plays: Plays, place: Place, id: PlayId) -> Size {
  plays.all_with_key(it => it.places, place).before(id).count()
}

// Plays with one score and one time share a place, and are in the order of their ids. This returns
// an id that has just `skipped` of them before it.
fn tied_id_at(plays: Plays, place: Place, skipped: Size) -> PlayId {
  var id = lowest_id
  if skipped == 0 { return id }

  id.venue = u32(highest(u32.max_value(), n => {
    count_tied_before(plays, place, PlayId { ..id, venue: u32(n) }) <= skipped
  }))

  id.cabinet = u32(highest(u32.max_value(), n => {
    count_tied_before(plays, place, PlayId { ..id, cabinet: u32(n) }) <= skipped
  }))

  id.number = highest(u64.max_value(), number => {
    count_tied_before(plays, place, PlayId { ..id, number }) <= skipped
  })

  id
}

// The highest number from 1 to `most` that passes, or else 0. All below one that passes must too.
fn highest(most: u64, passes: fn(u64) -> Bool) -> u64 {
  var low: u64 = 0, high = most
  while low < high {
    middle = high - (high - low) / 2
    if passes(middle) { low = middle } else { high = middle - 1 }
  }

  low
}
