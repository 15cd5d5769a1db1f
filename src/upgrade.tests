import random
import system { FakeDisk }
import server/saved_state
import server/store
import ./places { Plays }
import ./play { Play, PlayId, Rules }
import ./state { State }

with Fs, Disk, FileInfo, FileControl = FakeDisk.new()

// This is all that earlier builds saved.
type OldState { plays: Plays = store.Table() }
OldState is store.Tables

OldState is saved_state.Stored {
  fn rules(_before: OldState, _after: OldState, edit _tx: saved_state.Tx) {}
}

// Returns the bests that this build would have kept, had it entered the same plays.
fn save_old_plays(count: u64) -> List<(PlayId, Play)> {
  var rng = random.new(1), entered = State.new()
  for number in 0..count {
    id = PlayId { venue: u32(1 + number % 3), cabinet: u32(number % 2), number }
    play = Play {
      rules: Rules { game: 1, difficulty: 1, continues: u16(rng.below(2)) },
      score: if number == 0 { 100 } else { rng.below(20) },
      initials: "{rng.below(300).zero_pad(3)}",
      played_at: 1_700_000_000 + rng.below(3),
    }

    expect entered.enter(id, play, Moment.from_seconds(1_800_000_000)) == :new
  }

  old_database = saved_state.Database<OldState>.new()
  with saved_state.Store = old_database.open_in("data") {
    old_database.change(rules.no_caller(), (state, _) => {
      for row in entered.plays.all() { state.plays.insert(row.key(), row.value()) }
    })
  }

  entered.bests.plays.all().to_list()
}

test "old plays give the same bests as new ones, even if a start was cut short" {
  bests = save_old_plays(each(0, 1, 6_000))
  with saved_state.Store = database.open_in("data") {
    database.change(rules.no_caller(), (state, _) => {
      for _ in 0..bests.size / 10 { state.offer_next_play() }
    })
  }

  with saved_state.Store = database.open_in("data") {
    find_missing_bests()
    expect database.state().bests.plays.all().to_list() == bests
  }
}

test "if the disk fills, finding the bests fails, and works once there's room" {
  bests = save_old_plays(1_000)
  with saved_state.Store = database.open_in("data") {
    Disk.free_bytes = 0
    expect find_missing_bests() fails _
    expect not database.state().has_all_bests()
  }

  Disk.free_bytes = 1 << 30
  with saved_state.Store = database.open_in("data") {
    find_missing_bests()
    expect database.state().bests.plays.all().to_list() == bests
  }
}
