import system { FakeDisk }
import server/rules
import ./play { Rules, Score }

with Fs, Disk, FileInfo, FileControl = FakeDisk.new()

pub fn play_with(score: Score, difficulty: u32 = 0) -> Play {
  rules = Rules { game: 1, difficulty, continues: 0 }
  Play { rules, score, initials: "ANN", played_at: 1_700_000_000 }
}

pub fn save(id: PlayId, play: Play) -> Verdict {
  database.change(rules.no_caller(), (state, tx) => state.enter(id, play, tx.now))
}

test "the store refuses to change or remove a saved play" {
  with saved_state.Store = database.open_in("data", saved_state.Options {}) {
    (id, play) = (PlayId { venue: 1, cabinet: 1, number: 1 }, play_with(100))
    expect save(id, play) == :new

    replacement: Play? = each(none, some(play_with(101)), some(Play { ..play, played_at: 1 }))
    expect database.change(rules.no_caller(), (state, tx) => {
      tx.skip_proof()
      if replacement is some(other) { state.plays.put(id, other) } else { state.plays.remove(id) }
    }) fails _

    expect database.state().plays.get(id) == play
  }
}
