import random
import system { FakeDisk }
import server/rules
import ./play { Rules }

with Fs, Disk, FileInfo, FileControl = FakeDisk.new()

fn play_with(score: Score, difficulty: u32 = 0) -> Play {
  rules = Rules { game: 1, difficulty, continues: 0 }
  Play { rules, score, initials: "ANN", played_at: 1_700_000_000 }
}

fn save(id: PlayId, play: Play) -> Verdict {
  database.change(rules.no_caller(), (state, tx) => state.enter(id, play, tx.now))
}

fn expect_counted_right(state: State, board: Board) {
  expect state.places_on(board).count() == Set.of(state.places_on(board).keys()).size
  for score in 0..=100 by 5 {
    ids = Set.of(state.places_above(board, score).keys())
    expect state.places_above(board, score).count() == ids.size

    found = state.plays_from(board, score, 255)
    expect Set.of(found.map(row => row.0)).size == found.size
  }
}

// These are `store_counts_right` and `store_repeats_none`, which the proofs take as given.
test "the store's count of a range is the number of plays in it, and a walk meets each once" {
  var rng = random.new(1)

  // The second run starts by rebuilding the index from the first one's plays.
  for cabinet in u32(1)..=2 {
    with saved_state.Store = database.open_in("data", saved_state.Options {}) {
      for number in u64(0)..600 {
        id = PlayId { venue: u32(1 + rng.below(2)), cabinet, number }
        play = play_with(rng.below(100), u32(rng.below(2)))
        expect save(id, play) == :new
        if number % 50 == 0 {
          expect_counted_right(database.state(), local_board(id, play))
          expect_counted_right(database.state(), world_board(play))
        }
      }
    }
  }
}

test "the store refuses to change or remove a saved play" {
  with saved_state.Store = database.open_in("data", saved_state.Options {}) {
    (id, play) = (PlayId { venue: 1, cabinet: 1, number: 1 }, play_with(100))
    expect save(id, play) == :new

    replacement: Play? = each(none, some(play_with(101)), some(Play { ..play, played_at: 1 }))
    expect database.change(rules.no_caller(), (state, tx) => {
      tx.skip_proof()
      if replacement is some(other) { state.plays.put(id, other) } else { state.plays.remove(id) }
    }) fails _

    expect database.state().plays.get(id) == play
  }
}
