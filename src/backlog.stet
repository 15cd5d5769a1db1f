// The plays that are waiting for the disk, and whether another may join them.
must only panic explicitly

import ./play { Initials, Play, PlayId, Rules, Score }

pub const max_waiting = 768

// What all the copies of a play have in common.
type PlayKey = (PlayId, Rules, Score, Initials)

fn key_of(id: PlayId, play: Play) -> PlayKey { (id, play.rules, play.score, play.initials) }

// Two plays are taken for copies exactly when they differ in nothing but their time.
pub proof fn only_copies_share_a_key(id: PlayId, play: Play, other_id: PlayId, other: Play) {
  claim (key_of(id, play) == key_of(other_id, other))
    == (id == other_id and play == Play { ..other, played_at: play.played_at })
}

type Waiting { plays: Set<PlayKey> = Set() }
  claim @plays.size <= max_waiting

pub locked port Backlog = Waiting { join, leave }
default Backlog = Waiting {}

// A play's place in the backlog.
pub unique type Slot { key: PlayKey } cleanup Backlog.leave(key)

// Returns none if the play isn't to be tried.
fn Waiting.join(edit self, id: PlayId, play: Play) -> Slot? {
  claim (result is none) == ((old @plays).has(key_of(id, play)) or (old @plays).size == 768)

  key = key_of(id, play)
  if @plays.size < max_waiting and @plays.add(key) { Slot { key } } else { none }
}

fn Waiting.leave(edit self, key: PlayKey) { @plays.swap_remove(key) }
