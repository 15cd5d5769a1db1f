// The plays that are waiting for the disk, and whether another may join them.
must only panic explicitly

import ./play { Initials, Play, PlayId, Rules, Score }

pub const max_waiting = 768

// A failed save costs far more than a reply. This is short enough that a cabinet which sends its
// play once a second isn't turned away because of its own last try.
const pause_after_failure = 500ms

// What all the copies of a play have in common.
type PlayKey = (PlayId, Rules, Score, Initials)

fn key_of(id: PlayId, play: Play) -> PlayKey { (id, play.rules, play.score, play.initials) }

// Two plays are taken for copies exactly when they differ in nothing but their time.
pub proof fn only_copies_share_a_key(id: PlayId, play: Play, other_id: PlayId, other: Play) {
  claim (key_of(id, play) == key_of(other_id, other))
    == (id == other_id and play == Play { ..other, played_at: play.played_at })
}

type Waiting { plays: Set<PlayKey> = Set(), failed_at: MonotonicTime? = none }
  claim @plays.size <= max_waiting

pub locked port Backlog = Waiting { join, leave, note_failure }
default Backlog = Waiting {}

// A play's place in the backlog.
pub unique type Slot { key: PlayKey } cleanup Backlog.leave(key)

// Returns none if the play isn't to be tried.
fn Waiting.join(edit self, id: PlayId, play: Play, now: MonotonicTime) -> Slot? {
  claim (result is none)
    == ((old @plays).has(key_of(id, play))
      or (old @plays).size == 768
      or (@failed_at is some(at) and now - at < 500ms))

  if @failed_at is some(at) and now - at < pause_after_failure { return none }
  key = key_of(id, play)
  if @plays.size < max_waiting and @plays.add(key) { Slot { key } } else { none }
}

fn Waiting.leave(edit self, key: PlayKey) { @plays.swap_remove(key) }

fn Waiting.note_failure(edit self, now: MonotonicTime) { @failed_at = now }
