// Finds the bests among plays that were saved before there were boards of players.
import server/rules
import server/saved_state { Database }
import ./state { State, database }

const batch_size = 5_000

// If this fails or is stopped, the next start carries on from there. Once it has finished, it never
// writes again.
pub fn find_missing_bests() {
  claim if succeeds {
    last Database<State>.state returned saved and saved.has_all_bests()
  }

  while not database.state().has_all_bests() {
    database.change(rules.no_caller(), (state, _) => {
      for _ in 0..batch_size { state.offer_next_play() }
    })
  }
}
