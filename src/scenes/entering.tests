// Which plays are entered, and in which season.
import server/scenarios { move_clock, stored_rows, wait }
import ../cabinet { Game, scene_start, send }
import ../main { with_server }

with scenarios

test "a resent play is entered once" {
  with_server(() => {
    expect send(Game { number: 1 }).status == :entered
    expect send(Game { number: 1 }).status == :resent
    expect send(Game { number: 1, played_at: scene_start - 60 }).status == :resent
    expect stored_rows("plays").size == 1
  })
}

test "each cabinet has its own play numbers, and can't use one twice" {
  with_server(() => {
    game = Game { number: u64.max_value() }
    expect send(game).status == :entered
    expect send(Game { ..game, cabinet: 2 }).status == :entered
    expect send(Game { ..game, venue: 2 }).status == :entered
    for other in [
      Game { ..game, score: 5 },
      Game { ..game, initials: "BOB" },
      Game { ..game, continues: 1 },
    ] {
      expect send(other).status == :number_taken
    }

    expect stored_rows("plays").size == 3
  })
}

test "a play with a field out of range is refused" {
  with_server(() => {
    for game in [
      Game { number: 1, score: 1_000_000_000_000_000_000 },
      Game { number: 1, score: u64.max_value() },
      Game { number: 1, played_at: 253_402_300_800 },
      Game { number: 1, played_at: u64.max_value() },
      Game { number: 1, initials: "A\nB" },
      Game { number: 1, initials: "AB" },
      Game { number: 1, initials: "Aé" },
    ] {
      expect send(game).status == :invalid
    }

    expect stored_rows("plays").is_empty()
  })
}

// ## Seasons and clocks

test "a play counts in the season when it was played, however late it's sent" {
  with_server(() => {
    april: u64 = 1_806_537_600
    expect send(Game { number: 1 }).ranks() == "2027-Q1, 1 of 1 here, 1 of 1 worldwide"

    move_clock(24h * 45)
    expect send(Game { number: 2, score: 5, played_at: april - 1 }).ranks()
      == "2027-Q1, 2 of 2 here, 2 of 2 worldwide"
    expect send(Game { number: 1, played_at: april }).ranks()
      == "2027-Q1, 1 of 2 here, 1 of 2 worldwide"
    expect send(Game { number: 3, score: 1, played_at: april }).ranks()
      == "2027-Q2, 1 of 1 here, 1 of 1 worldwide"
  })
}

test "a cabinet whose clock is a little fast can't enter a play in a season that hasn't begun" {
  with_server(() => {
    (next_season, ending) = each((1_806_537_600, "2027-Q1"), (1_830_297_600, "2027-Q4"))
    move_clock(Duration.from_seconds(next_season - scene_start) - 1m)
    expect send(Game { number: 1, score: 900, played_at: u64(next_season - 1) }).status == :entered

    game = Game { number: 2, score: 500, played_at: u64(next_season) }
    reply = send(game)
    expect reply.ranks() == "wrong_clock"

    // The cabinet corrects the play's time, and this copy arrives after midnight.
    wait(2m)
    expect send(Game { ..game, played_at: reply.server_time }).ranks()
      == "{ending}, 2 of 2 here, 2 of 2 worldwide"
  })
}

test "a play from the future is refused with the server's time" {
  with_server(() => {
    reply = send(Game { number: 1, played_at: scene_start + 360 })
    expect reply.status == :wrong_clock and scene_start <= reply.server_time < scene_start + 60
    expect send(Game { number: 1, played_at: 253_402_300_799 }).status == :wrong_clock
    expect send(Game { number: 1, played_at: scene_start + 300 }).status == :entered

    move_clock(-24h)
    expect send(Game { number: 1, played_at: scene_start + 300 }).status == :resent
  })
}

test "a play from a cabinet whose clock was reset is refused, and counts once it's corrected" {
  with_server(() => {
    for number in u64(1)..=5 {
      _ = send(Game { number, score: 50_000 * number, initials: "BOB" })
    }

    game = Game { number: 6, score: 100, played_at: 600 }
    refusal = send(game)
    expect refusal.status == :wrong_clock
    expect send(Game { ..game, played_at: 946_685_400 }).status == :wrong_clock
    expect stored_rows("plays").size == 5

    corrected = send(Game { ..game, played_at: refusal.server_time })
    expect corrected.status == :entered
    expect corrected.ranks() == "2027-Q1, 6 of 6 here, 6 of 6 worldwide"

    late_copy = send(game)
    expect late_copy.status == :resent and late_copy.standings == corrected.standings

    // Statuses 2 and 4 come before 3, as status 1 does.
    expect send(Game { ..game, score: 101 }).status == :number_taken
    expect send(Game { ..game, number: 7, score: 1_000_000_000_000_000_000 }).status == :invalid
  })
}

test "a new play may be dated from the first second of 2020" {
  with_server(() => {
    expect send(Game { number: 1, played_at: 1_577_836_799 }).status == :wrong_clock
    reply = send(Game { number: 1, played_at: 1_577_836_800 })
    expect reply.status == :entered and reply.ranks() == "2020-Q1, 1 of 1 here, 1 of 1 worldwide"
  })
}
