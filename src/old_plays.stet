// Offers an earlier build's plays to the bests, one at a time, for upgrade.stet. This is a part of
// state.stet so that no other module has to be able to change the state's fields.
part of state

pub fn State.has_all_bests(self) -> Bool { @next_to_offer is none }

pub fn State.offer_next_play(edit self) {
  claim if (old self).is_valid() { @is_valid() }
  claim if (old self).has_all_bests() { @has_all_bests() }

  id = @next_to_offer else return
  if @plays.get(id) is some(play) { @bests.offer(id, play) }
  @next_to_offer = id_after(@plays, id)
}

// ## Walking the ids

fn id_after(plays: Plays, id: PlayId) -> PlayId? {
  // No play is skipped.
  claim every other: PlayId {
    if plays.row(other) is not none and other > id { result is some(next) and next <= other }
  }

  plays.all().after(id_prefix(id)).limit(1).keys().first()
}

// This only converts an id to a prefix, which `after` would do by itself. It's here for its claim,
// which the proof that no play is skipped relies on.
fn id_prefix(id: PlayId) -> store.Prefix<PlayId> {
  claim every other: PlayId {
    if other > id { comes_after(other, result) }
  } by {
    higher_ids_come_later(id, other)
  }

  id
}

spec fn comes_after(id: PlayId, prefix: store.Prefix<PlayId>) -> Bool {
  not prefix.follows(id) and not prefix.covers(id)
}

proof fn higher_ids_come_later(id: PlayId, other: PlayId) {
  claim if other > id { comes_after(other, id) }

  prove if other.venue > id.venue { comes_after(other, id) }
  prove if other.venue == id.venue and other.cabinet > id.cabinet { comes_after(other, id) }
  prove if other.venue == id.venue and other.cabinet == id.cabinet and other.number > id.number {
    comes_after(other, id)
  }
}
