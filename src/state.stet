// The saved plays, and the one way to add to them.
part old_plays

import server/saved_state
import server/store
import ./bests { Bests }
import ./board { season_of }
import ./places { Plays }
import ./play { Play, PlayId, lowest_id, unix_time }

pub type State {
  pub readonly plays: Plays = store.Table(),
  pub readonly bests: Bests = Bests.new(),

  // Earlier builds kept no bests. The plays from this id on have yet to be offered to them.
  next_to_offer: PlayId? = lowest_id,
}

pub State is store.Tables

pub fn State.new() -> State { State {} }

pub const database = saved_state.Database<State>.new()

pub State is saved_state.Stored {
  fn rules(before: State, after: State, edit tx: saved_state.Tx) {
    plays_are_kept = after.plays.all_old_rows(before.plays, _ => false)
    kept_plays = tx.keeps_rule("a play is never changed or removed", plays_are_kept)
    proved require kept_plays

    if not tx.skips_proof {
      proved require if before.is_valid() { after.is_valid() }
      proved require if before.has_all_bests() { after.has_all_bests() }
    }
  }
}

// The bests are right, apart from any old plays that have yet to be offered.
spec fn State.is_valid(self) -> Bool {
  @bests.has_one_each() and @bests.are_among(@plays) and every id: PlayId {
    if @plays.row(id) is some(play) { @bests.covers(id, play) or @has_yet_to_offer(id) }
  }
}

spec fn State.has_yet_to_offer(self, id: PlayId) -> Bool {
  @next_to_offer is some(next) and next <= id
}

// This is what the store makes of an earlier build's data, or of none.
pub proof fn starts_out_valid(plays: Plays) { claim State { plays }.is_valid() }

pub proof fn bests_are_right_once_found(state: State) {
  claim if state.is_valid() and state.has_all_bests() { state.bests.are_right_for(state.plays) }
}

// ## Entering a play

// How far a cabinet's clock may run ahead of the server's.
const max_clock_lead = 5m

// No game was played on this service before 2020-01-01 00:00 UTC, so an earlier time is from a
// clock that was reset. This isn't part of Play's type, since saved plays may have such times.
const service_began = 1_577_836_800

pub type Verdict = new | resent | number_taken | wrong_clock

// The time isn't compared, since a cabinet whose clock was corrected may give the same play another
// one. If it were told that the number is taken, it would enter the play again under a new number.
fn is_resend(first: Play, play: Play) -> Bool {
  play.rules == first.rules and play.score == first.score and play.initials == first.initials
}

// Whether this play is saved under this number, though perhaps with another time.
pub spec fn State.has_copy_of(self, id: PlayId, play: Play) -> Bool {
  @plays.row(id) is some(saved) and saved == Play { ..play, played_at: saved.played_at }
}

pub spec fn State.has_other_than(self, id: PlayId, play: Play) -> Bool {
  @plays.row(id) is not none and not @has_copy_of(id, play)
}

spec fn has_possible_time(play: Play, now: Moment) -> Bool {
  play.played_at >= 1_577_836_800
    and Moment.from_seconds(play.played_at) <= now + 5m
    and season_of(play.played_at).has_begun_by(now)
}

pub fn State.judge(self, id: PlayId, play: Play, now: Moment) -> Verdict {
  // A copy of a saved play is recognized whatever its time, and no other play is mistaken for one.
  claim (result is :resent) == @has_copy_of(id, play)
  claim (result is :number_taken) == @has_other_than(id, play)

  // A play is new exactly when its number is unused and its time is possible.
  claim (result is :new) == (@plays.row(id) is none and has_possible_time(play, now))

  if @plays.get(id) is some(first) {
    return if is_resend(first, play) { :resent } else { :number_taken }
  }

  if play.played_at < service_began { return :wrong_clock }
  if Moment.from_seconds(play.played_at) > now + max_clock_lead { return :wrong_clock }
  if season_of(play.played_at) > season_of(unix_time(now)) { return :wrong_clock }
  :new
}

// Adds the play if it's new.
pub fn State.enter(edit self, id: PlayId, play: Play, now: Moment) -> Verdict {
  // A play is entered exactly when its number is unused and its time is possible.
  claim (result is :new) == ((old @plays).row(id) is none and has_possible_time(play, now))

  // Nobody has played in a season that hasn't begun, whatever their cabinet's clock says.
  claim if result is :new { season_of(play.played_at).has_begun_by(now) }

  // Nor has anybody played in a season from before the service began.
  claim if result is :new { season_of(play.played_at).year >= 2020 }

  // It's entered as it was sent, and no other play is touched.
  claim if result is :new {
    @plays.row(id) == play and @plays.differs_only_at(old @plays, id)
  } else {
    identical(self, old self)
  }

  // A copy of a saved play is recognized whatever its time, and no other play is mistaken for one.
  claim (result is :resent) == (old self).has_copy_of(id, play)
  claim (result is :number_taken) == (old self).has_other_than(id, play)

  claim if (old self).is_valid() { @is_valid() }

  verdict = @judge(id, play, now)
  if verdict is :new {
    @plays.insert(id, play)
    @bests.offer(id, play)
  }

  verdict
}
