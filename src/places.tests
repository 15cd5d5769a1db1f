import random
import system { FakeDisk }
import server/saved_state
import ./state { database, play_with, save }

with Fs, Disk, FileInfo, FileControl = FakeDisk.new()

fn expect_counted_right(plays: Plays, board: Board) {
  expect places_on(plays, board).count() == Set.of(places_on(plays, board).keys()).size
  for score in 0..=100 by 5 {
    ids = Set.of(places_above(plays, board, score).keys())
    expect places_above(plays, board, score).count() == ids.size

    found = plays_from(plays, board, score, 255)
    expect Set.of(found.map(row => row.0)).size == found.size
  }
}

// These are `store_counts_right` and `store_repeats_none`, which the proofs take as given.
test "the store's count of a range is the number of plays in it, and a walk meets each once" {
  var rng = random.new(1)

  // The second run starts by rebuilding the index from the first one's plays.
  for cabinet in u32(1)..=2 {
    with saved_state.Store = database.open_in("data", saved_state.Options {}) {
      for number in u64(0)..600 {
        id = PlayId { venue: u32(1 + rng.below(2)), cabinet, number }
        play = play_with(rng.below(100), u32(rng.below(2)))
        expect save(id, play) == :new
        if number % 50 == 0 {
          expect_counted_right(database.state().plays, local_board(id, play))
          expect_counted_right(database.state().plays, world_board(play))
        }
      }
    }
  }
}
