// These tests run the real main on a simulated network, disk and clock.
import server/scenarios { move_clock, stored_rows }
import ./cabinet { Game, Rival, scene_start, send, send_bytes, signed_by, venues_file }

with scenarios

fn with_server(scene: fn()) {
  scenarios.run(
    main,
    settings: ["--listen", "127.0.0.1:8090", "--venues", "venues.txt"],
    files: [("venues.txt", venues_file())],
    scene,
  )
}

test "a play is ranked at its venue and worldwide, and equal scores share a rank" {
  with_server(() => {
    expect send(Game { number: 1, score: 500 }).ranks() == "2027-Q1, 1 of 1 here, 1 of 1 worldwide"
    expect send(Game { number: 2, score: 900, venue: 2 }).ranks()
      == "2027-Q1, 1 of 1 here, 1 of 2 worldwide"
    expect send(Game { number: 3, score: 500 }).ranks() == "2027-Q1, 1 of 2 here, 2 of 3 worldwide"
    expect send(Game { number: 4, score: 499 }).ranks() == "2027-Q1, 3 of 3 here, 4 of 4 worldwide"

    // A resent play is told where it stands now.
    expect send(Game { number: 1, score: 500 }).ranks() == "2027-Q1, 1 of 3 here, 2 of 4 worldwide"
  })
}

fn describe(rivals: [Rival]) -> Text {
  rivals.map(it => "#{it.rank} {it.initials} {it.score} +{it.points_to_pass}").join(", ")
}

test "a reply has the nearest rivals, and the points that would pass each" {
  with_server(() => {
    for number, (initials, score, venue) in [
      ("TOP", 9_000, 2),
      ("BOB", 1_500, 1),
      ("CY ", 1_200, 2),
      ("DEE", 1_001, 2),
      ("TIE", 1_000, 2),
      ("LOW", 10, 1),
    ] {
      _ = send(Game { number: u64(number), initials, score: u64(score), venue: u32(venue) })
    }

    standings = send(Game { number: 9, score: 1_000 }).standings else panic("it was refused")
    expect describe(standings.local.ahead) == "#1 BOB 1500 +501"
    expect describe(standings.local.behind) == "#3 LOW 10 +0"
    expect describe(standings.world.ahead) == "#4 DEE 1001 +2, #3 CY  1200 +201, #2 BOB 1500 +501"
    expect describe(standings.world.behind) == "#5 TIE 1000 +1, #7 LOW 10 +0"
  })
}

test "a reply has the next milestone on each board, unless the play leads it" {
  with_server(() => {
    for number in u64(1)..=12 { _ = send(Game { number, score: number * 100, venue: 2 }) }

    standings = send(Game { number: 1, score: 150 }).standings else panic("it was refused")
    expect standings.local.rank == 1 and standings.local.milestone == (0, 0)
    expect standings.world.rank == 12 and standings.world.milestone == (10, 150)
  })
}

test "another game, another difficulty and bought continues each have their own boards" {
  with_server(() => {
    for game in [
      Game { number: 1, score: 9_000, game: 8 },
      Game { number: 2, score: 8_000, difficulty: 1 },
      Game { number: 3, score: 7_000, continues: 2 },
      Game { number: 4, score: 6_000, continues: 1 },
      Game { number: 5, score: 5_000 },
    ] {
      expect send(game).ranks() == "2027-Q1, 1 of 1 here, 1 of 1 worldwide"
    }
  })
}

test "a play counts in the season when it was played, however late it's sent" {
  with_server(() => {
    april: u64 = 1_806_537_600
    expect send(Game { number: 1 }).ranks() == "2027-Q1, 1 of 1 here, 1 of 1 worldwide"

    move_clock(24h * 45)
    expect send(Game { number: 2, score: 5, played_at: april - 1 }).ranks()
      == "2027-Q1, 2 of 2 here, 2 of 2 worldwide"
    expect send(Game { number: 1, played_at: april }).ranks()
      == "2027-Q1, 1 of 2 here, 1 of 2 worldwide"
    expect send(Game { number: 3, score: 1, played_at: april }).ranks()
      == "2027-Q2, 1 of 1 here, 1 of 1 worldwide"
  })
}

test "a resent play is entered once" {
  with_server(() => {
    expect send(Game { number: 1 }).status == :entered
    expect send(Game { number: 1 }).status == :resent
    expect send(Game { number: 1, played_at: scene_start - 60 }).status == :resent
    expect stored_rows("plays").size == 1
  })
}

test "each cabinet has its own play numbers, and can't use one twice" {
  with_server(() => {
    game = Game { number: u64.max_value() }
    expect send(game).status == :entered
    expect send(Game { ..game, cabinet: 2 }).status == :entered
    expect send(Game { ..game, venue: 2 }).status == :entered
    for other in [
      Game { ..game, score: 5 },
      Game { ..game, initials: "BOB" },
      Game { ..game, continues: 1 },
    ] {
      expect send(other).status == :number_taken
    }

    expect stored_rows("plays").size == 3
  })
}

test "a play from the future is refused with the server's time" {
  with_server(() => {
    reply = send(Game { number: 1, played_at: scene_start + 360 })
    expect reply.status == :in_the_future and scene_start <= reply.server_time < scene_start + 60
    expect send(Game { number: 1, played_at: 253_402_300_799 }).status == :in_the_future
    expect send(Game { number: 1, played_at: scene_start + 300 }).status == :entered

    move_clock(-24h)
    expect send(Game { number: 1, played_at: scene_start + 300 }).status == :resent
  })
}

test "a play with a field out of range is refused" {
  with_server(() => {
    for game in [
      Game { number: 1, score: 1_000_000_000_000_000_000 },
      Game { number: 1, score: u64.max_value() },
      Game { number: 1, played_at: 253_402_300_800 },
      Game { number: 1, played_at: u64.max_value() },
      Game { number: 1, initials: "A\nB" },
      Game { number: 1, initials: "AB" },
      Game { number: 1, initials: "Aé" },
    ] {
      expect send(game).status == :invalid
    }

    expect stored_rows("plays").is_empty()
  })
}

test "a datagram that isn't a request gets no reply" {
  with_server(() => {
    message = Game { number: 1 }.message()
    expect send_bytes(signed_by(1, message[..message.size - 1])).is_empty()
    expect send_bytes(signed_by(1, message + [0])).is_empty()
    expect send_bytes(signed_by(1, concat(["RANK", message[4..]]))).is_empty()
    expect send_bytes(signed_by(1, concat(["PLAY\x02", message[5..]]))).is_empty()
    expect send_bytes(Game { number: 1, venue: 0 }.datagram()).is_empty()
    expect send(Game { number: 1 }).status == :entered
  })
}

test "a play that its venue didn't sign gets no reply, and isn't entered" {
  with_server(() => {
    game = Game { number: 1 }
    raised = concat([Game { ..game, score: 9_999 }.message(), game.datagram().last_items(32)])
    expect send_bytes(raised).is_empty()
    expect send_bytes(signed_by(2, game.message())).is_empty()
    expect send_bytes(Game { ..game, venue: 3 }.datagram()).is_empty()
    expect stored_rows("plays").is_empty()
  })
}
