import system { FakeDisk, FakeEnv }
import tasks
import server/mailbox
import server/saved_state
import ./play { Venue }
import ./state { database, play_with }

with Fs, Disk, FileInfo, FileControl = FakeDisk.new(), Env = FakeEnv {}
with saved_state.Store = database.open_in("data", saved_state.Options {})
with saver.Entries = mailbox.new(), Saved = saver.Snapshot.new()

fn with_saver(work: fn()) { tasks.cancel_when(work, saver.run) }

fn submit(venue: Venue, number: u64) -> Decision {
  admit(PlayId { venue, cabinet: 1, number }, play_with(100))
}

test "a venue that sends too many new plays has to wait, and nobody else does" {
  with_saver(() => {
    expect rate.spend(new_plays_per_venue, "1", 9_999)
    expect submit(1, 1) == :judged(:new)
    expect submit(1, 2) == :try_later
    expect submit(1, 1) == :judged(:resent)
    expect submit(2, 1) == :judged(:new)

    _ = tasks.sleep(1s)
    expect submit(1, 2) == :judged(:new)
  })
}

test "a venue that has used up its burst may add ten plays a second" {
  with_saver(() => {
    expect rate.spend(new_plays_per_venue, "1", 10_000)
    _ = tasks.sleep(1s)
    for number in u64(1)..=10 { expect submit(1, number) == :judged(:new) }
    expect submit(1, 11) == :try_later
    expect database.state().plays.size() == 10
  })
}

test "copies of a play that arrive while it's being saved don't use up its venue's limit" {
  with_saver(() => {
    expect rate.spend(new_plays_per_venue, "1", 9_997)
    decisions = tasks.map_index(3, _ => submit(1, 1))
    expect decisions.count(it => it == :judged(:new)) == 1
    expect decisions.count(it => it == :try_later) == 2
    expect submit(1, 2) == :judged(:new) and submit(1, 3) == :judged(:new)
    expect submit(1, 4) == :try_later
  })
}

test "768 plays may wait for the disk, and each gives its place back" {
  with_saver(() => {
    for venue in u32(1)..=2 {
      decisions = tasks.map_index(770, number => submit(venue, u64(number)))
      expect decisions.count(it => it == :judged(:new)) == 768
      expect decisions.count(it => it == :try_later) == 2
    }
  })
}

test "a play that's resent while the disk is full doesn't use up its venue's limit" {
  with_saver(() => {
    expect rate.spend(new_plays_per_venue, "1", 9_000)
    Disk.free_bytes = 0
    for _ in 0..3 {
      expect tasks.map_index(100, i => submit(1, u64(i % 50))).all(it => it == :try_later)
      _ = tasks.sleep(500ms)
    }

    expect rate.remaining(new_plays_per_venue, "1").n >= 1_000
  })
}

data Attempt { after_ms: u8, venue: Venue, number: u8, is_refused: Bool }

// This saver enters nothing, so every play is unsaved.
test "whoever's save failed, no play is tried for half a second, and then any is" (
  attempts: [Attempt],
) {
  var resumes_at = Clock.monotonic()
  for attempt in attempts {
    _ = tasks.sleep(Duration.from_ms(attempt.after_ms))
    outcome: saver.Outcome = if attempt.is_refused {
      :failed(error.unavailable())
    } else {
      :judged(:new)
    }

    is_due = Clock.monotonic() >= resumes_at
    tries = saver.Entries.reply.calls.size
    _ = tasks.cancel_when(
      () => submit(attempt.venue, attempt.number),
      () => while mailbox.receive(saver.Entries) is some((ticket, _)) {
        saver.Entries.reply(ticket, outcome)
      },
    )
    expect saver.Entries.reply.calls.size - tries == if is_due { 1 } else { 0 }
    if is_due and attempt.is_refused { resumes_at = Clock.monotonic() + 500ms }
  }
}
