// The saved plays, the one way to add to them, and the boards that they make up.
import server/saved_state
import server/store
import ./board { Board, local_board, world_board }
import ./play { Play, PlayId, Score, UnixTime }

// The store keeps an index as a counted search tree, so it counts a range without visiting it. A
// board is one such range, with the highest score first, and then the earliest to set it.
pub data PlayIndexes { places: store.Index<(Board, Int, UnixTime)> }

pub PlayIndexes is store.Indexes<PlayId, Play> {
  fn add_keys(edit self, id: PlayId, play: Play) {
    @places.add((local_board(id, play), -play.score, play.played_at))
    @places.add((world_board(play), -play.score, play.played_at))
  }
}

pub type State {
  pub readonly plays: store.Table<PlayId, Play, store.InMemory, PlayIndexes> = store.Table(),
}

pub State is store.Tables

pub fn State.new() -> State { State {} }

pub const database = saved_state.Database<State>.new()

pub State is saved_state.Stored {
  fn rules(before: State, after: State, edit tx: saved_state.Tx) {
    plays_are_kept = after.plays.all_old_rows(before.plays, _ => false)
    kept_plays = tx.keeps_rule("a play is never changed or removed", plays_are_kept)
    proved require kept_plays
  }
}

// ## Entering a play

// How far a cabinet's clock may run ahead of the server's.
const max_clock_lead = 5m

pub type Verdict = new | resent | number_taken | in_the_future

// The time isn't compared, since a cabinet whose clock was corrected may give the same play another
// one. If it were told that the number is taken, it would enter the play again under a new number.
fn is_resend(first: Play, play: Play) -> Bool {
  play.rules == first.rules and play.score == first.score and play.initials == first.initials
}

pub fn State.judge(self, id: PlayId, play: Play, now: Moment) -> Verdict {
  if @plays.get(id) is some(first) {
    return if is_resend(first, play) { :resent } else { :number_taken }
  }

  if Moment.from_seconds(play.played_at) > now + max_clock_lead { :in_the_future } else { :new }
}

// Adds the play if it's new.
pub fn State.enter(edit self, id: PlayId, play: Play, now: Moment) -> Verdict {
  // A play is entered exactly when its number is unused and its time has come.
  claim (result is :new)
    == ((old @plays).row(id) is none and Moment.from_seconds(play.played_at) <= now + 5m)

  // It's entered as it was sent, and no other play is touched.
  claim if result is :new {
    @plays.row(id) == play and @plays.differs_only_at(old @plays, id)
  } else {
    identical(self, old self)
  }

  // A copy of a saved play is always recognized, and another score is never mistaken for one.
  claim if (old @plays).row(id) == play { result is :resent }
  claim if result is :resent {
    @plays.row(id) is some(saved) and saved == Play { ..play, played_at: saved.played_at }
  }

  verdict = @judge(id, play, now)
  if verdict is :new { @plays.insert(id, play) }
  verdict
}

// ## Reading a board

pub fn State.board_size(self, board: Board) -> Size {
  @plays.all_by(it => it.places).under(board).count()
}

pub fn State.count_above(self, board: Board, score: Score) -> Size {
  @plays.all_by(it => it.places).under(board).before((board, -score)).count()
}

// The nearest plays with a higher score, nearest first.
pub fn State.plays_above(self, board: Board, score: Score, limit: Size) -> List<Play> {
  @plays
    .all_by(it => it.places)
    .under(board)
    .before((board, -score))
    .reversed()
    .limit(limit)
    .values()
}

// The first plays with this score or a lower one, in the board's order.
pub fn State.plays_from(self, board: Board, score: Score, limit: Size) -> List<(PlayId, Play)> {
  @plays.all_by(it => it.places).under(board).from((board, -score)).limit(limit).to_list()
}

pub fn State.top_score(self, board: Board) -> Score? {
  @plays.all_by(it => it.places).under(board).limit(1).values().first()?.score
}
