// What's kept after a crash or a power failure.
import tasks
import server/scenarios { stored_rows }
import ../cabinet { Game, send, standings_for, summary, try_send }
import ../main { cut_power_and_restart, with_server }
import ./sample_boards { game_by }

with scenarios

test "the boards survive a power failure" {
  with_server(() => {
    _ = send(Game { number: 1, score: 900, venue: 2 })
    before = send(Game { number: 2, score: 500 })

    cut_power_and_restart()
    after = send(Game { number: 2, score: 500 })
    expect after.status == :resent and after.standings == before.standings
  })
}

// This runs many times, with a crash, a power loss, a full disk or a failed sync at each write.
test "whatever fails, a play that got its standing is kept, and none is entered twice" {
  with_server(() => {
    _ = send(Game { number: 1, score: 900 })
    game = Game { number: 2, score: 500 }
    replies = simulate(() => tasks.map_index(2, i => try_send(game, "copy {i}")))

    cut_power_and_restart()
    reply = send(game)
    expect reply.ranks() == "2027-Q1, 2 of 2 here, 2 of 2 worldwide"
    if replies.any(first => first?.standings is not none) { expect reply.status == :resent }
  })
}

test "whatever fails, a play is saved together with its player's new best" {
  with_server(() => {
    first = game_by(1, "ACE", 500)
    _ = send(first)
    _ = simulate(() => try_send(game_by(2, "ACE", 900), "second"))

    cut_power_and_restart()
    best = if stored_rows("plays").size == 2 { "900 (0)" } else { "500 (1)" }
    expect summary(standings_for(first, :resent)) == "best {best}, 1 of 1, 1 of 1"
  })
}
