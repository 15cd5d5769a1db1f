// Cabinets that send at the same time.
import tasks
import server/scenarios { set_disk_fault, wait }
import ../cabinet { Game, Listing, send, standings_for, table_of }
import ../main { with_server }
import ./sample_boards { game_by }

with scenarios

test "copies of a play that arrive together are entered once" {
  with_server(() => {
    set_disk_fault(each(:ok, :slow(1s)))
    replies =
      simulate(only: [], () => tasks.map_index(3, i => send(Game { number: 1 }, "copy {i}")))
    answers = replies.map(it => if it.status == :try_later { send(Game { number: 1 }) } else { it })
    expect answers.map(it => it.status.name).sorted() == ["entered", "resent", "resent"]
    expect replies.any(it => it.status == :entered)
    for answer in answers {
      expect answer.ranks() == "2027-Q1, 1 of 1 here, 1 of 1 worldwide"
    }
  })
}

test "of two plays that arrive together with one number, only one is entered" {
  with_server(() => {
    replies = simulate(only: [], () => {
      tasks.map([u64(10), 20], score => send(Game { number: 1, score }, "score {score}"))
    })

    expect replies.map(reply => reply.status.name).sorted() == ["entered", "number_taken"]
  })
}

test "cabinets that finish together are all ranked" {
  with_server(() => {
    games = List.filled_by(4, i => Game { number: 1, cabinet: u32(i), score: u64(100 - i) })
    replies = simulate(only: [], () => tasks.map(games, game => send(game, "at {game.cabinet}")))
    expect replies.all(reply => reply.status == :entered)
    for i, game in games {
      expect send(game).ranks() == "2027-Q1, {i + 1} of 4 here, {i + 1} of 4 worldwide"
    }
  })
}

test "a player who finishes on several cabinets together has one best" {
  with_server(() => {
    games = List.filled_by(3, i => Game { ..game_by(1, "ACE", u64(min(i, 1))), cabinet: u32(i) })
    replies = simulate(only: [], () => tasks.map(games, game => send(game, "at {game.cabinet}")))
    expect replies.all(reply => reply.ranks() == "2027-Q1, 1 of 1 here, 1 of 1 worldwide")
    expect games.filter_map(game => standings_for(game, :resent).best) == [(1, 0), (1, 1), (1, 0)]
  })
}

test "a table that's read while a new best is being saved shows its player once" {
  with_server(() => {
    _ = send(game_by(1, "ACE", 500))
    set_disk_fault(:slow(1s))
    (_, during) = tasks.all(
      () => send(game_by(2, "ACE", 900), "player"),
      () => {
        wait(100ms)
        table_of(Listing {})
      },
    )
    expect during == "2027-Q1, 1: #1 ACE 500 @1"
    expect table_of(Listing {}) == "2027-Q1, 1: #1 ACE 900 @1"
  })
}
