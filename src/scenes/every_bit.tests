// Plays that differ in one bit are told apart, even after a restart.
import server/scenarios
import ../cabinet { Game, Reply, send }
import ../main { cut_power_and_restart, with_server, with_server_for }

with scenarios

// Each of these differs from `game` in one bit of its rules.
fn with_other_rules(game: Game) -> List<Game> {
  List.filled_by(32, bit => Game { ..game, game: game.game ^ u32(1 << bit) })
    + List.filled_by(32, bit => Game { ..game, difficulty: game.difficulty ^ u32(1 << bit) })
    + List.filled_by(16, bit => Game { ..game, continues: game.continues ^ u16(1 << bit) })
}

// Enters the games, and returns the replies to their resends once they've been read back from disk.
fn enter_and_restart(games: [Game]) -> List<Reply> {
  for game in games { expect send(game).status == :entered }

  cut_power_and_restart()
  replies = games.map(game => send(game))
  expect replies.all(reply => reply.status == :resent)
  replies
}

test "rules that differ in any one bit have their own boards" {
  with_server(() => {
    bits = each(u32(0), u32.max_value())
    first = Game { number: 0, game: bits, difficulty: bits, continues: u16.wrap(bits) }
    var games = with_other_rules(first) + [first]
    for number in 0..games.size { games[number].number = u64(number) }

    for reply in enter_and_restart(games) {
      expect reply.ranks() == "2027-Q1, 1 of 1 here, 1 of 1 worldwide"
    }
  })
}

test "a copy that differs in any one bit of its rules or its score isn't a resend" {
  with_server(() => {
    game = Game { number: 1 }
    expect send(game).status == :entered

    other_scores = List.filled_by(60, bit => Game { ..game, score: game.score ^ u64(1 << bit) })
    for other in with_other_rules(game) + other_scores {
      expect send(other).status == :number_taken
    }
  })
}

test "cabinet or play numbers that differ in any one bit belong to different plays" {
  with_server(() => {
    games = List.filled_by(32, bit => Game { cabinet: u32(1 << bit), number: 0 })
      + List.filled_by(64, bit => Game { cabinet: 0, number: u64(1) << bit })
      + [Game { cabinet: 0, number: 0 }]

    for reply in enter_and_restart(games) {
      expect reply.ranks() == "2027-Q1, 1 of 97 here, 1 of 97 worldwide"
    }
  })
}

test "venues that differ in any one bit have their own boards" {
  venues = List.filled_by(32, bit => ~u32(1 << bit)) + [u32.max_value()]
  with_server_for(venues, () => {
    for reply in enter_and_restart(venues.map(venue => Game { number: 1, venue })) {
      expect reply.ranks() == "2027-Q1, 1 of 1 here, 1 of 33 worldwide"
    }
  })
}
