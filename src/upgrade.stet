// Finds the bests among plays that were saved before there were boards of players.
import server/rules
import server/saved_state { Database }
import ./state { State, database }

const batch_size = 5_000

// If the plays have filled its memory, the store has a little room left for changes as small as
// this.
const batch_size_when_full = 10

// If this fails or is stopped, the next start carries on from there. Once it has finished, it never
// writes again.
pub fn find_missing_bests() {
  claim if succeeds {
    last Database<State>.state returned saved and saved.has_all_bests()
  }

  find_in_batches(batch_size) catch _ { find_in_batches(batch_size_when_full) }
}

fn find_in_batches(size: Size) {
  while not database.state().has_all_bests() {
    database.change(rules.no_caller(), (state, tx) => {
      tx.allow_when_full()
      for _ in 0..size { state.offer_next_play() }
    })
  }
}
