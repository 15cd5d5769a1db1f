// A disk that's full, failing or slow holds up new plays, and nothing else.
import tasks
import server/scenarios { checkpoint, main_host, set_disk_fault, wait }
import ../cabinet { Game, Listing, keep_sending, list, scene_start, send, try_list, try_send }
import ../main { cut_power_and_restart, run_clock_for, with_server, with_server_for }
import ./sample_boards { enter_ten_plays_by_five_players, game_by }

with scenarios

const saved_game = Game { number: 1, initials: "AAA", score: 500 }

fn with_saved_game(scene: fn()) {
  with_server_for(List.filled_by(300, i => u32(i + 1)), () => {
    expect send(saved_game).status == :entered
    scene()
  })
}

// Venue 1 asks five times a second, is answered at once, and is shown no play but its own.
fn expect_venue_1_served_for(time: Duration) {
  end = Clock.monotonic() + time
  while Clock.monotonic() < end {
    expect try_list(Listing { players: 0 }, timeout: 100ms)?.page?.board_size == 1
    reply = try_send(saved_game, timeout: 100ms) else panic("the resend got no reply")
    expect reply.status == :resent and reply.ranks() == "2027-Q1, 1 of 1 here, 1 of 1 worldwide"
  }
}

// ## Writes that fail

test "while the disk is full, a new play has to wait and a resent one is answered" {
  with_server(() => {
    _ = send(Game { number: 1, score: 500 })
    set_disk_fault(:full)
    expect send(Game { number: 2, score: 900 }).status == :try_later
    expect send(Game { number: 1, score: 500 }).ranks() == "2027-Q1, 1 of 1 here, 1 of 1 worldwide"

    set_disk_fault(:ok)
    wait(500ms)
    expect send(Game { number: 2, score: 900 }).status == :entered
  })
}

test "every table is the same after a restart, and while the disk is full" {
  with_server(() => {
    enter_ten_plays_by_five_players()
    listing = Listing { venue: each(1, 2), world: each(0, 1), players: each(0, 1) }
    before = list(listing)

    set_disk_fault(:full)
    expect send(game_by(11, "EVE", 999)).status == :try_later
    expect list(listing) == before

    cut_power_and_restart()
    expect list(listing) == before
  })
}

test "while plays can't be saved, the log says so once a minute" {
  with_server(() => {
    set_disk_fault(:full)
    for _ in 0..2 {
      since = checkpoint()
      for number in u64(1)..=10 {
        for venue in u32(1)..=2 { expect send(Game { number, venue }).status == :try_later }
      }

      expect since.log_lines().count(line => line.contains("can't save a play")) == 1
      wait(1m)
    }
  })
}

test "a replayed play isn't tried on a failing disk again and again" {
  with_saved_game(() => {
    game = Game { number: 1, venue: 5 }
    set_disk_fault(each(:full, :error))
    expect send(game).status == :try_later

    changes_tried = main_host().edit_disk(disk => disk.changes_tried)
    for _ in 0..3 { expect send(game).status == :try_later }

    expect main_host().edit_disk(disk => disk.changes_tried) == changes_tried
    expect_venue_1_served_for(1s)
  })
}

test "once writes work again a play is entered, though its venue's allowance is kept spent" {
  with_saved_game(() => {
    game = Game { number: 1, venue: 5, initials: "BBB", score: 700 }
    main_host().set_clock_speed(0)
    set_disk_fault(:full)
    for _ in 0..10_000 { expect send(game).status == :try_later }

    expect try_send(game) is none
    set_disk_fault(:ok)
    run_clock_for(2s)
    for _ in 0..200 { _ = list(Listing { venue: 5 }) }

    expect try_list(Listing { venue: 5 }) is none
    reply = send(game)
    expect reply.status == :entered and reply.ranks() == "2027-Q1, 1 of 1 here, 1 of 2 worldwide"
  })
}

// ## Syncs that are slow

test "a play that the store has taken is answered, even if its sync takes over 5 seconds" {
  with_server(() => {
    set_disk_fault(:slow(8s))
    (saving, queued) = tasks.all(
      () => send(Game { number: 1 }, "first"),
      () => {
        wait(100ms)
        send(Game { number: 2 }, "second")
      },
    )
    expect saving.status == :entered and queued.status == :entered

    set_disk_fault(:ok)
    expect send(Game { number: 2 }).ranks() == "2027-Q1, 1 of 2 here, 1 of 2 worldwide"
  })
}

// A minute after it starts, the store rewrites its log, and takes no change until that's done.
test "a play that the store hasn't taken in 5 seconds is told to try later" {
  with_saved_game(() => {
    set_disk_fault(:slow(30s))
    wait(65s)
    (game, sent_at) = (Game { number: 2 }, Clock.monotonic())
    expect send(game).status == :try_later
    expect 5s <= Clock.monotonic() - sent_at < 5.5s

    set_disk_fault(:ok)
    wait(30s)
    expect send(game).status == :entered
  })
}

test "a stalled sync holds up only the plays that are waiting for it" {
  with_saved_game(() => {
    games = List.filled_by(200 * each(1, 10), i => Game {
      venue: u32(2 + i % 200),
      cabinet: u32(i / 200),
      number: 1,
      score: 100,
    })

    stall_end = Clock.monotonic() + 20s
    set_disk_fault(:slow(20s))
    (answers, _) = tasks.all(
      () => keep_sending(games),
      () => {
        expect_venue_1_served_for(19.7s)
        set_disk_fault(:ok)
      },
    )
    expect answers.all(it => it.status is :entered | :resent and it.at >= stall_end)
    expect list(Listing { players: 0 }).board_size == 1 + games.size
  })
}

test "no crowd of waiting plays silences the server, whatever they have in common" {
  with_saved_game(() => {
    (venues, numbers, scores, times) =
      (each(1, 299), each(1, 1_200), each(1, 1_200), each(1, 1_200))
    games = List.filled_by(1_200, i => Game {
      venue: u32(2 + i % venues),
      number: u64(i % numbers),
      score: u64(i % scores),
      played_at: u64(scene_start - i % times),
      version: u8(1 + i % 2),
    })

    set_disk_fault(:slow(1s))
    _ = tasks.all(
      () => keep_sending(games),
      () => {
        expect_venue_1_served_for(700ms)
        set_disk_fault(:ok)
      },
    )
    expect list(Listing { players: 0 }).board_size == 1 + max(venues, numbers)
  })
}
