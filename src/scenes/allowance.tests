// Each venue's allowance for replies, which limits what a replay can get.
import tasks
import server/scenarios { set_disk_fault }
import ../cabinet {
  Game, Listing, list, scene_start, send, send_bytes, signed_by, try_list, try_send, world_plays,
}
import ../main { cut_power_and_restart, run_clock_for, with_clock_stopped }
import ./sample_boards { enter_fifteen_plays_by_fourteen_players }

with scenarios

fn replay(game: Game, copies: Int) {
  for _ in 0..copies { expect send(game).status == :resent }
}

// Enters the game, and replays it until its venue's allowance is spent.
fn spend_allowance_on(game: Game) {
  expect send(game).status == :entered
  replay(game, 10_000)
  expect try_send(game) is none
}

test "a venue gets 10,000 replies with a status other than 0 at once, and then 100 a second" {
  with_clock_stopped(() => {
    game = Game { number: 1 }
    spend_allowance_on(game)
    expect try_send(Game { ..game, score: 5 }) is none
    expect try_send(Game { number: 2, played_at: scene_start + 3_600 }) is none
    expect try_send(Game { number: 2, initials: "" }) is none

    run_clock_for(1s)
    replay(game, 100)
    expect try_send(game) is none
  })
}

test "a spent allowance holds back no new play, and nothing of another venue's" {
  with_clock_stopped(() => {
    theirs = Game { number: 1, venue: 2 }
    expect send(theirs).status == :entered
    spend_allowance_on(Game { number: 1 })

    reply = send(Game { number: 2, score: 5 })
    expect reply.status == :entered and reply.ranks() == "2027-Q1, 2 of 2 here, 3 of 3 worldwide"
    replay(theirs, 10_000)
  })
}

test "wrongly signed datagrams spend nothing of the allowance of the venue that they name" {
  with_clock_stopped(() => {
    game = Game { number: 1, venue: 2 }
    expect send(game).status == :entered

    forged = signed_by(1, game.message())
    for _ in 0..20_000 { expect send_bytes(forged).is_empty() }

    replay(game, 10_000)
  })
}

test "every refusal spends from the same allowance as a resend" {
  with_clock_stopped(() => {
    game = Game { number: 1 }
    expect send(game).status == :entered
    replay(game, 9_996)

    set_disk_fault(:full)
    refused = [
      Game { ..game, score: 5 },
      Game { number: 2, played_at: scene_start + 3_600 },
      Game { number: 2, initials: "" },
      Game { number: 2 },
    ]

    expect refused.map(it => send(it).status) == [:number_taken, :wrong_clock, :invalid, :try_later]
    expect refused.all(it => try_send(it) is none) and try_send(game) is none

    set_disk_fault(:ok)
    run_clock_for(500ms)
    replay(game, 50)
    expect try_send(game) is none
    expect send(Game { number: 2 }).status == :entered
  })
}

test "copies of a new play that arrive together get one status 0, and what's left of the allowance" {
  with_clock_stopped(() => {
    expect send(Game { number: 1 }).status == :entered
    replay(Game { number: 1 }, 9_998)

    set_disk_fault(:slow(1s))
    replies = tasks.map_index(6, i => try_send(Game { number: 2 }, "copy {i}"))
    expect replies.filter_map(it => it?.status.name).sorted()
      == ["entered", "try_later", "try_later"]
  })
}

test "table replies spend their own venue's allowance, and not its limit on new plays" {
  with_clock_stopped(() => {
    game = Game { number: 1, version: 2 }
    expect send(game).status == :entered
    for _ in 0..9_999 { _ = list(Listing {}) }

    expect try_list(Listing { position: each(0, 1) }) is not none
    expect try_list(Listing {}) is none and try_list(Listing { position: 0 }) is none
    expect try_send(game) is none
    expect send(Game { ..game, number: 2 }).status == :entered
    expect list(Listing { venue: 2 }).board_size == 1
  })
}

test "a table reply spends one from the allowance, however many rows it has" {
  with_clock_stopped(() => {
    enter_fifteen_plays_by_fourteen_players()
    cut_power_and_restart()

    listing = world_plays(1, rows: each(1, 12))
    for _ in 0..10_000 { expect list(listing).rows.size == listing.rows }

    expect try_list(listing) is none
  })
}

test "a restart gives a venue its whole allowance again" {
  with_clock_stopped(() => {
    game = Game { number: 1 }
    spend_allowance_on(game)

    cut_power_and_restart()
    replay(game, 10_000)
    expect try_send(game) is none
  })
}
