// These tests run the real main on a simulated network, disk and clock.
import codec
import tasks
import server/scenarios {
  checkpoint, main_host, move_clock, power_loss, send_sigterm, set_disk_fault, start, stored_rows,
  wait, write_file,
}
import ./cabinet {
  Game, Listing, Reply, Row, Standings, describe, key_of, list, scene_start, send, send_bytes,
  signed_by, standings_for, summary, table_of, try_list, try_send, venues_file,
}
import ./scenes/sample_boards {
  enter_fifteen_plays_by_fourteen_players, enter_six_plays_by_four_players,
  enter_ten_plays_by_five_players, game_by,
}

with scenarios

pub fn with_server(scene: fn()) { with_server_for([1, 2], scene) }

pub fn with_server_for(venues: [u32], scene: fn()) {
  scenarios.run(
    main,
    settings: ["--listen", "127.0.0.1:8090", "--venues", "venues.txt"],
    files: [("venues.txt", venues_file(venues))],
    scene,
  )
}

// A request takes 100 ms of a scene's time, in which a venue's allowance would grow.
pub fn with_clock_stopped(scene: fn()) {
  with_server(() => {
    main_host().set_clock_speed(0)
    scene()
  })
}

pub fn run_clock_for(time: Duration) {
  main_host().set_clock_speed(100)
  wait(time)
  main_host().set_clock_speed(0)
}

pub fn cut_power_and_restart() {
  power_loss()
  start([])
}

test "a play is ranked at its venue and worldwide, and equal scores share a rank" {
  with_server(() => {
    expect send(Game { number: 1, score: 500 }).ranks() == "2027-Q1, 1 of 1 here, 1 of 1 worldwide"
    expect send(Game { number: 2, score: 900, venue: 2 }).ranks()
      == "2027-Q1, 1 of 1 here, 1 of 2 worldwide"
    expect send(Game { number: 3, score: 500 }).ranks() == "2027-Q1, 1 of 2 here, 2 of 3 worldwide"
    expect send(Game { number: 4, score: 499 }).ranks() == "2027-Q1, 3 of 3 here, 4 of 4 worldwide"

    // A resent play is told where it stands now.
    expect send(Game { number: 1, score: 500 }).ranks() == "2027-Q1, 1 of 3 here, 2 of 4 worldwide"
  })
}

test "a reply has the nearest rivals, and the points that would pass each" {
  with_server(() => {
    for number, (initials, score, venue) in [
      ("TOP", 9_000, 2),
      ("BOB", 1_500, 1),
      ("CY ", 1_200, 2),
      ("DEE", 1_001, 2),
      ("TIE", 1_000, 2),
      ("LOW", 10, 1),
    ] {
      _ = send(Game { number: u64(number), initials, score: u64(score), venue: u32(venue) })
    }

    standings = send(Game { number: 9, score: 1_000 }).standings else panic("it was refused")
    expect describe(standings.local.ahead) == "#1 BOB 1500 +501"
    expect describe(standings.local.behind) == "#3 LOW 10 +0"
    expect describe(standings.world.ahead) == "#4 DEE 1001 +2, #3 CY  1200 +201, #2 BOB 1500 +501"
    expect describe(standings.world.behind) == "#5 TIE 1000 +1, #7 LOW 10 +0"
  })
}

test "a reply has the next milestone on each board, unless the play leads it" {
  with_server(() => {
    for number in u64(1)..=12 { _ = send(Game { number, score: number * 100, venue: 2 }) }

    standings = send(Game { number: 1, score: 150 }).standings else panic("it was refused")
    expect standings.local.rank == 1 and standings.local.milestone == (0, 0)
    expect standings.world.rank == 12 and standings.world.milestone == (10, 150)
  })
}

test "another game, another difficulty and bought continues each have their own boards" {
  with_server(() => {
    for game in [
      Game { number: 1, score: 9_000, game: 8 },
      Game { number: 2, score: 8_000, difficulty: 1 },
      Game { number: 3, score: 7_000, continues: 2 },
      Game { number: 4, score: 6_000, continues: 1 },
      Game { number: 5, score: 5_000 },
    ] {
      expect send(game).ranks() == "2027-Q1, 1 of 1 here, 1 of 1 worldwide"
    }
  })
}

test "a play counts in the season when it was played, however late it's sent" {
  with_server(() => {
    april: u64 = 1_806_537_600
    expect send(Game { number: 1 }).ranks() == "2027-Q1, 1 of 1 here, 1 of 1 worldwide"

    move_clock(24h * 45)
    expect send(Game { number: 2, score: 5, played_at: april - 1 }).ranks()
      == "2027-Q1, 2 of 2 here, 2 of 2 worldwide"
    expect send(Game { number: 1, played_at: april }).ranks()
      == "2027-Q1, 1 of 2 here, 1 of 2 worldwide"
    expect send(Game { number: 3, score: 1, played_at: april }).ranks()
      == "2027-Q2, 1 of 1 here, 1 of 1 worldwide"
  })
}

test "a cabinet whose clock is a little fast can't enter a play in a season that hasn't begun" {
  with_server(() => {
    (next_season, ending) = each((1_806_537_600, "2027-Q1"), (1_830_297_600, "2027-Q4"))
    move_clock(Duration.from_seconds(next_season - scene_start) - 1m)
    expect send(Game { number: 1, score: 900, played_at: u64(next_season - 1) }).status == :entered

    game = Game { number: 2, score: 500, played_at: u64(next_season) }
    reply = send(game)
    expect reply.ranks() == "wrong_clock"

    // The cabinet corrects the play's time, and this copy arrives after midnight.
    wait(2m)
    expect send(Game { ..game, played_at: reply.server_time }).ranks()
      == "{ending}, 2 of 2 here, 2 of 2 worldwide"
  })
}

test "a resent play is entered once" {
  with_server(() => {
    expect send(Game { number: 1 }).status == :entered
    expect send(Game { number: 1 }).status == :resent
    expect send(Game { number: 1, played_at: scene_start - 60 }).status == :resent
    expect stored_rows("plays").size == 1
  })
}

test "each cabinet has its own play numbers, and can't use one twice" {
  with_server(() => {
    game = Game { number: u64.max_value() }
    expect send(game).status == :entered
    expect send(Game { ..game, cabinet: 2 }).status == :entered
    expect send(Game { ..game, venue: 2 }).status == :entered
    for other in [
      Game { ..game, score: 5 },
      Game { ..game, initials: "BOB" },
      Game { ..game, continues: 1 },
    ] {
      expect send(other).status == :number_taken
    }

    expect stored_rows("plays").size == 3
  })
}

test "a play from the future is refused with the server's time" {
  with_server(() => {
    reply = send(Game { number: 1, played_at: scene_start + 360 })
    expect reply.status == :wrong_clock and scene_start <= reply.server_time < scene_start + 60
    expect send(Game { number: 1, played_at: 253_402_300_799 }).status == :wrong_clock
    expect send(Game { number: 1, played_at: scene_start + 300 }).status == :entered

    move_clock(-24h)
    expect send(Game { number: 1, played_at: scene_start + 300 }).status == :resent
  })
}

test "a play from a cabinet whose clock was reset is refused, and counts once it's corrected" {
  with_server(() => {
    for number in u64(1)..=5 {
      _ = send(Game { number, score: 50_000 * number, initials: "BOB" })
    }

    game = Game { number: 6, score: 100, played_at: 600 }
    refusal = send(game)
    expect refusal.status == :wrong_clock
    expect send(Game { ..game, played_at: 946_685_400 }).status == :wrong_clock
    expect stored_rows("plays").size == 5

    corrected = send(Game { ..game, played_at: refusal.server_time })
    expect corrected.status == :entered
    expect corrected.ranks() == "2027-Q1, 6 of 6 here, 6 of 6 worldwide"

    late_copy = send(game)
    expect late_copy.status == :resent and late_copy.standings == corrected.standings

    // Statuses 2 and 4 come before 3, as status 1 does.
    expect send(Game { ..game, score: 101 }).status == :number_taken
    expect send(Game { ..game, number: 7, score: 1_000_000_000_000_000_000 }).status == :invalid
  })
}

test "a new play may be dated from the first second of 2020" {
  with_server(() => {
    expect send(Game { number: 1, played_at: 1_577_836_799 }).status == :wrong_clock
    reply = send(Game { number: 1, played_at: 1_577_836_800 })
    expect reply.status == :entered and reply.ranks() == "2020-Q1, 1 of 1 here, 1 of 1 worldwide"
  })
}

test "a play with a field out of range is refused" {
  with_server(() => {
    for game in [
      Game { number: 1, score: 1_000_000_000_000_000_000 },
      Game { number: 1, score: u64.max_value() },
      Game { number: 1, played_at: 253_402_300_800 },
      Game { number: 1, played_at: u64.max_value() },
      Game { number: 1, initials: "A\nB" },
      Game { number: 1, initials: "AB" },
      Game { number: 1, initials: "Aé" },
    ] {
      expect send(game).status == :invalid
    }

    expect stored_rows("plays").is_empty()
  })
}

test "a datagram that isn't a request gets no reply" {
  with_server(() => {
    message = Game { number: 1 }.message()
    expect send_bytes(signed_by(1, message[..message.size - 1])).is_empty()
    expect send_bytes(signed_by(1, message + [0])).is_empty()
    expect send_bytes(signed_by(1, message) + [0]).is_empty()
    expect send_bytes(signed_by(1, concat(["RANK", message[4..]]))).is_empty()
    expect send_bytes(signed_by(1, concat(["PLAY\x03", message[5..]]))).is_empty()
    expect send_bytes(Game { number: 1, venue: 0 }.datagram()).is_empty()
    expect send(Game { number: 1 }).status == :entered
  })
}

test "a signed request whose padding isn't all zeros gets no reply, and isn't entered" {
  with_server(() => {
    // The second would be told that it's invalid, if its padding were right.
    for game in [Game { number: 1 }, Game { number: 1, played_at: u64.max_value() }] {
      for (at, byte) in [(50, 1), (50, 5), (200, 7), (447, 128)] {
        var message = game.message()
        message[at] = u8(byte)
        expect send_bytes(signed_by(1, message)).is_empty()
      }
    }

    expect stored_rows("plays").is_empty()
    expect send(Game { number: 1 }).status == :entered
  })
}

test "a play that its venue didn't sign gets no reply, and isn't entered" {
  with_server(() => {
    game = Game { number: 1 }
    raised = concat([Game { ..game, score: 9_999 }.message(), game.datagram().last_items(32)])
    expect send_bytes(raised).is_empty()
    expect send_bytes(signed_by(2, game.message())).is_empty()
    expect send_bytes(Game { ..game, venue: 3 }.datagram()).is_empty()
    expect stored_rows("plays").is_empty()
  })
}

test "the server doesn't start if two venues have one key, in whatever case" {
  with_server(() => {
    send_sigterm()
    key = codec.hex(key_of(1))
    first_lines = "1 {key}\n# The pier\n{venues_file([2])}"
    write_file("venues.txt", "{first_lines}3 {key.upper_ascii()}\n")
    since = checkpoint()
    start([])
    expect since.exit_codes() == [2] and since.output().is_empty()
    expect since.log_lines() == ["error: venues.txt: line 4 has the same key as line 1"]

    last_digit = if key.ends_with("0") { "1" } else { "0" }
    write_file("venues.txt", "{first_lines}3 {key.upper_ascii().first_bytes(63)}{last_digit}\n")
    start([])
    expect send(Game { number: 1 }).status == :entered
    expect send_bytes(signed_by(1, Game { number: 1, venue: 3 }.message())).is_empty()
  })
}

test "no reply and no line of the log has a venue's key" {
  with_server(() => {
    since = checkpoint()
    game = Game { number: 1 }
    var replies = [
      game,
      game,
      Game { ..game, score: 5 },
      Game { number: 2, played_at: scene_start + 3_600 },
      Game { number: 2, initials: "" },
    ].map(it => send_bytes(it.datagram()))

    replies.push(send_bytes(signed_by(2, game.message())))
    set_disk_fault(:full)
    replies.push(send_bytes(Game { number: 2 }.datagram()))
    expect since.was_logged("can't save a play")

    shown = concat([replies.flat_map(it => it), since.log_lines().join("\n"), since.output()])
    for key in [key_of(1), key_of(2)] {
      expect not shown.contains(key) and not shown.contains(codec.hex(key))
    }
  })
}

// ## Boards of players

test "a play in version 2 is ranked among players, and its copy in version 1 among plays" {
  with_server(() => {
    enter_six_plays_by_four_players()
    game = game_by(7, "DEE", 500)
    dee = standings_for(game, :entered)
    expect summary(dee) == "best 500 (1), 4 of 4, 5 of 5" and dee.local.milestone == (3, 100)
    expect describe(dee.local.ahead) == "#2 CAT 600 +101, #2 BOB 600 +101, #1 ACE 900 +401"

    reply = send(Game { ..game, version: 1 })
    expect reply.status == :resent and reply.ranks() == "2027-Q1, 6 of 6 here, 7 of 7 worldwide"
  })
}

test "a player's standing is that of their best, on any cabinet, as it is now" {
  with_server(() => {
    enter_six_plays_by_four_players()
    _ = send(game_by(7, "DEE", 500))

    ace = standings_for(Game { ..game_by(8, "ACE", 100), cabinet: 2 }, :entered)
    expect summary(ace) == "best 900 (0), 1 of 4, 1 of 5"
    expect describe(ace.local.behind) == "#2 BOB 600 +0, #2 CAT 600 +0, #4 DEE 500 +0"
    expect describe(ace.world.behind) == "#2 ACE 650 +0, #3 BOB 600 +0, #3 CAT 600 +0"

    expect standings_for(game_by(9, "BOB", 600), :entered).best == (600, 0)

    dee = standings_for(game_by(10, "DEE", 650), :entered)
    expect summary(dee) == "best 650 (1), 2 of 4, 2 of 5" and dee.local.milestone == (1, 250)
    expect standings_for(game_by(7, "DEE", 500), :resent) == Standings { ..dee, best: (650, 0) }
  })
}

test "initials that differ in case or spacing are different players" {
  with_server(() => {
    for at, initials in ["AB ", " AB", "A B", "ab ", "   "] {
      standings = standings_for(game_by(u64(at), initials, 100), :entered)
      expect summary(standings) == "best 100 (1), 1 of {at + 1}, 1 of {at + 1}"
    }
  })
}

test "a play in version 2 is refused just as in version 1, and is then nobody's best" {
  with_server(() => {
    first = game_by(1, "ACE", 100)
    _ = send(first)
    better = game_by(2, "ACE", 900)
    expect send(Game { ..better, number: 1 }).status == :number_taken
    expect send(Game { ..better, played_at: 600 }).status == :wrong_clock
    expect send(Game { ..better, score: u64.max_value() }).status == :invalid
    set_disk_fault(:full)
    expect send(better).status == :try_later
    expect standings_for(first, :resent).best == (100, 1)
  })
}

// ## Tables

test "a table lists the plays or the players of a venue or the world, from any position" {
  with_server(() => {
    enter_ten_plays_by_five_players()
    expect table_of(Listing {})
      == "2027-Q1, 5: #1 ACE 900 @1, #2 ACE 650 @2, #2 DEE 650 @1, #4 BOB 600 @1, #4 CAT 600 @1"
    expect list(Listing {}).rows[3].played_at == game_by(4, "BOB", 600).played_at
    expect table_of(Listing { position: 3 })
      == "2027-Q1, 5: #2 DEE 650 @1, #4 BOB 600 @1, #4 CAT 600 @1"
    expect table_of(Listing { position: 6 }) == "2027-Q1, 5:"
    expect table_of(Listing { position: u64.max_value() }) == "2027-Q1, 5:"
    expect table_of(Listing { venue: 2, world: 0 }) == "2027-Q1, 1: #1 ACE 650 @2"

    plays = list(Listing { players: 0 })
    expect plays.board_size == 10
    expect plays.rows.map(row => row.rank) == [1, 2, 3, 4, 4, 6, 6, 6, 9, 10]
    expect send_bytes(Listing { players: 0 }.datagram()).size == 384
  })
}

test "a late play may become its player's best, but only in its own season and under its rules" {
  with_server(() => {
    enter_ten_plays_by_five_players()
    new_year: u64 = 1_798_761_600
    late = Game { ..game_by(11, "CAT", 600), played_at: new_year }
    expect standings_for(late, :entered).best == (600, 1)
    expect send(Game { ..game_by(12, "DEE", 5_000), played_at: new_year - 1 }).ranks()
      == "2026-Q4, 1 of 1 here, 1 of 1 worldwide"
    expect send(Game { ..game_by(13, "DEE", 9_000), continues: 1 }).ranks()
      == "2027-Q1, 1 of 1 here, 1 of 1 worldwide"

    expect table_of(Listing {})
      == "2027-Q1, 5: #1 ACE 900 @1, #2 ACE 650 @2, #2 DEE 650 @1, #4 CAT 600 @1, #4 BOB 600 @1"
    expect table_of(Listing { year: 2026, quarter: 4 }) == "2026-Q4, 1: #1 DEE 5000 @1"
    expect table_of(Listing { continues: 1 }) == "2027-Q1, 1: #1 DEE 9000 @1"
  })
}

test "the current season goes by the server's clock" {
  with_server(() => {
    _ = send(Game { number: 1 })
    move_clock(24h * 45)
    expect table_of(Listing {}) == "2027-Q2, 0:"
    reply = try_list(Listing {}) else panic("there was no reply")
    expect reply.server_time - (scene_start + 45 * 86_400) < 60
  })
}

test "a table request with a field out of range is refused" {
  with_server(() => {
    for listing in [
      Listing { position: 0 },
      Listing { world: 2 },
      Listing { players: 2 },
      Listing { year: 2026, quarter: 0 },
      Listing { year: 2026, quarter: 5 },
      Listing { year: 0, quarter: 1 },
      Listing { year: 1969, quarter: 1 },
      Listing { year: 10_000, quarter: 1 },
      Listing { position: 0, rows: 5 },
    ] {
      expect try_list(listing)?.status == :invalid
    }

    expect table_of(Listing { year: 9999, quarter: 4 }) == "9999-Q4, 0:"
  })
}

test "a table request gets no reply unless it's whole, padded with zeros and signed by its venue" {
  with_server(() => {
    message = Listing { position: each(0, 1), rows: each(0, 5, 21) }.message()
    expect send_bytes(signed_by(2, message)).is_empty()
    expect send_bytes(signed_by(1, message[..447])).is_empty()
    expect send_bytes(signed_by(1, concat(["LIST\x02", message[5..]]))).is_empty()
    for at in [45, 49, 50, 447] {
      expect send_bytes(signed_by(1, concat([message[..at], [1], message[at + 1..]]))).is_empty()
    }

    expect not send_bytes(signed_by(1, message)).is_empty()
  })
}

test "a table request's number is only echoed" {
  with_server(() => {
    _ = send(Game { number: 1 })
    expect list(Listing { number: 1 }) == list(Listing { number: 2 })
    expect stored_rows("plays").size == 1
    expect send(Game { number: 2 }).status == :entered
  })
}

test "players who tie in the same second are each on one page" {
  with_server(() => {
    games = List.filled_by(25, i => Game {
      cabinet: u32(i / 5),
      number: u64(i % 5),
      score: 100,
      initials: "{999 - i}",
    })

    for i in 0..25 { _ = send(games[i * 7 % 25]) }

    pages = [u64(1), 11, 21].map(position => list(Listing { position }).rows)
    expect pages.map(rows => rows.size) == [10, 10, 5]
    expect pages.flat_map(rows => rows.map(row => "#{row.rank} {row.initials}"))
      == games.map(game => "#1 {game.initials}")
  })
}

// ## The rows wanted

fn world_plays(position: u64, rows: u8) -> Listing { Listing { players: 0, position, rows } }

test "a table has the rows wanted, or all that remain" {
  with_server(() => {
    enter_fifteen_plays_by_fourteen_players()
    expect table_of(world_plays(1, rows: 5))
      == "2027-Q1, 15: #1 AAA 900 @1, #2 AAA 800 @1, #3 BBB 700 @1, #4 CCC 600 @1, #4 DDD 600 @1"
    expect table_of(world_plays(6, rows: 3))
      == "2027-Q1, 15: #4 EEE 600 @1, #7 FFF 500 @1, #8 GGG 450 @1"
    expect list(world_plays(9, rows: 12)).rows.map(row => row.initials).join(" ")
      == "HHH III JJJ KKK LLL MMM NNN"

    expect list(world_plays(1, rows: 12)).rows.size == 12
    expect table_of(world_plays(1, rows: 12)).ends_with("#12 KKK 250 @1")
    expect table_of(world_plays(5, rows: 1)) == "2027-Q1, 15: #4 DDD 600 @1"
    expect table_of(world_plays(16, rows: 1)) == "2027-Q1, 15:"
  })
}

test "a venue's own table of players has the rows wanted too" {
  with_server(() => {
    enter_fifteen_plays_by_fourteen_players()
    eleven = Listing { world: 0, rows: 11 }
    expect list(eleven).rows.size == 11
    expect table_of(eleven).starts_with("2027-Q1, 13: #1 AAA 900 @1, #2 BBB 700 @1,")
    expect table_of(eleven).ends_with("#11 KKK 250 @1")
    expect table_of(Listing { venue: 2, world: 0, rows: 5 }) == "2027-Q1, 1: #1 NNN 100 @2"
  })
}

test "0 rows wanted means ten" {
  with_clock_stopped(() => {
    enter_fifteen_plays_by_fourteen_players()
    (zero, ten) = (world_plays(1, rows: 0), world_plays(1, rows: 10))
    expect list(zero).rows.size == 10 and table_of(zero).ends_with("#10 III 350 @1")
    expect send_bytes(zero.datagram()) == send_bytes(ten.datagram())
  })
}

test "a request for over 20 rows is refused, even on an empty board" {
  with_server(() => {
    enter_fifteen_plays_by_fourteen_players()
    for rows in u8(21)..=255 {
      expect try_list(world_plays(1, rows))?.status == :invalid
      expect try_list(Listing { year: 9999, quarter: 4, rows })?.status == :invalid
    }
  })
}

test "a reply stops at 13 rows, so that it's smaller than its request" {
  with_server(() => {
    enter_fifteen_plays_by_fourteen_players()
    for rows in u8(1)..=20 {
      listing = world_plays(1, rows)
      expect list(listing).rows.size == min(rows, 13)
      expect send_bytes(listing.datagram()).size < listing.datagram().size
    }

    expect table_of(world_plays(14, rows: 20)) == "2027-Q1, 15: #14 MMM 150 @1, #15 NNN 100 @2"
  })
}

test "paging shows each row once, even if the rows wanted change from page to page" {
  with_server(() => {
    enter_fifteen_plays_by_fourteen_players()
    whole = list(world_plays(1, rows: 0)).rows + list(world_plays(11, rows: 0)).rows
    for first in u8(0)..=20 {
      for second in u8(0)..=20 {
        var seen = List<Row>()
        for rows in [first, second, 20] {
          seen.append(list(world_plays(u64(1 + seen.size), rows)).rows)
        }

        expect seen == whole
      }
    }
  })
}

// ## Replays

fn replay(game: Game, copies: Int) {
  for _ in 0..copies { expect send(game).status == :resent }
}

// Enters the game, and replays it until its venue's allowance is spent.
fn spend_allowance_on(game: Game) {
  expect send(game).status == :entered
  replay(game, 10_000)
  expect try_send(game) is none
}

test "a venue gets 10,000 replies with a status other than 0 at once, and then 100 a second" {
  with_clock_stopped(() => {
    game = Game { number: 1 }
    spend_allowance_on(game)
    expect try_send(Game { ..game, score: 5 }) is none
    expect try_send(Game { number: 2, played_at: scene_start + 3_600 }) is none
    expect try_send(Game { number: 2, initials: "" }) is none

    run_clock_for(1s)
    replay(game, 100)
    expect try_send(game) is none
  })
}

test "a spent allowance holds back no new play, and nothing of another venue's" {
  with_clock_stopped(() => {
    theirs = Game { number: 1, venue: 2 }
    expect send(theirs).status == :entered
    spend_allowance_on(Game { number: 1 })

    reply = send(Game { number: 2, score: 5 })
    expect reply.status == :entered and reply.ranks() == "2027-Q1, 2 of 2 here, 3 of 3 worldwide"
    replay(theirs, 10_000)
  })
}

test "wrongly signed datagrams spend nothing of the allowance of the venue that they name" {
  with_clock_stopped(() => {
    game = Game { number: 1, venue: 2 }
    expect send(game).status == :entered

    forged = signed_by(1, game.message())
    for _ in 0..20_000 { expect send_bytes(forged).is_empty() }

    replay(game, 10_000)
  })
}

test "every refusal spends from the same allowance as a resend" {
  with_clock_stopped(() => {
    game = Game { number: 1 }
    expect send(game).status == :entered
    replay(game, 9_996)

    set_disk_fault(:full)
    refused = [
      Game { ..game, score: 5 },
      Game { number: 2, played_at: scene_start + 3_600 },
      Game { number: 2, initials: "" },
      Game { number: 2 },
    ]

    expect refused.map(it => send(it).status) == [:number_taken, :wrong_clock, :invalid, :try_later]
    expect refused.all(it => try_send(it) is none) and try_send(game) is none

    set_disk_fault(:ok)
    run_clock_for(500ms)
    replay(game, 50)
    expect try_send(game) is none
    expect send(Game { number: 2 }).status == :entered
  })
}

test "copies of a new play that arrive together get one status 0, and what's left of the allowance" {
  with_clock_stopped(() => {
    expect send(Game { number: 1 }).status == :entered
    replay(Game { number: 1 }, 9_998)

    set_disk_fault(:slow(1s))
    replies = tasks.map_index(6, i => try_send(Game { number: 2 }, "copy {i}"))
    expect replies.filter_map(it => it?.status.name).sorted()
      == ["entered", "try_later", "try_later"]
  })
}

test "table replies spend their own venue's allowance, and not its limit on new plays" {
  with_clock_stopped(() => {
    game = Game { number: 1, version: 2 }
    expect send(game).status == :entered
    for _ in 0..9_999 { _ = list(Listing {}) }

    expect try_list(Listing { position: each(0, 1) }) is not none
    expect try_list(Listing {}) is none and try_list(Listing { position: 0 }) is none
    expect try_send(game) is none
    expect send(Game { ..game, number: 2 }).status == :entered
    expect list(Listing { venue: 2 }).board_size == 1
  })
}

test "a table reply spends one from the allowance, however many rows it has" {
  with_clock_stopped(() => {
    enter_fifteen_plays_by_fourteen_players()
    cut_power_and_restart()

    listing = world_plays(1, rows: each(1, 12))
    for _ in 0..10_000 { expect list(listing).rows.size == listing.rows }

    expect try_list(listing) is none
  })
}

test "a restart gives a venue its whole allowance again" {
  with_clock_stopped(() => {
    game = Game { number: 1 }
    spend_allowance_on(game)

    cut_power_and_restart()
    replay(game, 10_000)
    expect try_send(game) is none
  })
}

// ## Every bit counts

// Each of these differs from `game` in one bit of its rules.
fn with_other_rules(game: Game) -> List<Game> {
  List.filled_by(32, bit => Game { ..game, game: game.game ^ u32(1 << bit) })
    + List.filled_by(32, bit => Game { ..game, difficulty: game.difficulty ^ u32(1 << bit) })
    + List.filled_by(16, bit => Game { ..game, continues: game.continues ^ u16(1 << bit) })
}

// Enters the games, and returns the replies to their resends once they've been read back from disk.
fn enter_and_restart(games: [Game]) -> List<Reply> {
  for game in games { expect send(game).status == :entered }

  cut_power_and_restart()
  replies = games.map(game => send(game))
  expect replies.all(reply => reply.status == :resent)
  replies
}

test "rules that differ in any one bit have their own boards" {
  with_server(() => {
    bits = each(u32(0), u32.max_value())
    first = Game { number: 0, game: bits, difficulty: bits, continues: u16.wrap(bits) }
    var games = with_other_rules(first) + [first]
    for number in 0..games.size { games[number].number = u64(number) }

    for reply in enter_and_restart(games) {
      expect reply.ranks() == "2027-Q1, 1 of 1 here, 1 of 1 worldwide"
    }
  })
}

test "a copy that differs in any one bit of its rules or its score isn't a resend" {
  with_server(() => {
    game = Game { number: 1 }
    expect send(game).status == :entered

    other_scores = List.filled_by(60, bit => Game { ..game, score: game.score ^ u64(1 << bit) })
    for other in with_other_rules(game) + other_scores {
      expect send(other).status == :number_taken
    }
  })
}

test "cabinet or play numbers that differ in any one bit belong to different plays" {
  with_server(() => {
    games = List.filled_by(32, bit => Game { cabinet: u32(1 << bit), number: 0 })
      + List.filled_by(64, bit => Game { cabinet: 0, number: u64(1) << bit })
      + [Game { cabinet: 0, number: 0 }]

    for reply in enter_and_restart(games) {
      expect reply.ranks() == "2027-Q1, 1 of 97 here, 1 of 97 worldwide"
    }
  })
}

test "venues that differ in any one bit have their own boards" {
  venues = List.filled_by(32, bit => ~u32(1 << bit)) + [u32.max_value()]
  with_server_for(venues, () => {
    for reply in enter_and_restart(venues.map(venue => Game { number: 1, venue })) {
      expect reply.ranks() == "2027-Q1, 1 of 1 here, 1 of 33 worldwide"
    }
  })
}

// ## Against a plain list

// Each part has few values, so that plays often share a number, a board or a score.
type Bit = u8 where it <= 1
type When = before_2020 | last_year | new_year | tomorrow
data Attempt { venue: Bit, number: u8, score: Bit, continues: Bit, when: When }
type Step = attempt(Attempt) | resend(u8, When) | crash
type Steps = List<Step> where it.size <= 24

table time_of(when: When) -> u64 {
  :before_2020 => 1_577_836_799
  :last_year   => 1_798_761_599
  :new_year    => 1_798_761_600
  :tomorrow    => scene_start + 86_400
}

fn Attempt.game(self) -> Game {
  Game {
    venue: 1 + u32(@venue),
    number: @number % 8,
    score: @score,
    continues: @continues,
    played_at: time_of(@when),
  }
}

fn model_ranks(saved: [Game], mine: Game) -> Text {
  world = saved.filter(it => it.played_at == mine.played_at and it.continues == mine.continues)
  local = world.filter(it => it.venue == mine.venue)
  season = if mine.played_at == time_of(:last_year) { "2026-Q4" } else { "2027-Q1" }
  "{season}, {model_rank(local, mine)} here, {model_rank(world, mine)} worldwide"
}

fn model_rank(board: [Game], mine: Game) -> Text {
  "{1 + board.count(it => it.score > mine.score)} of {board.size}"
}

fn send_to_both(edit saved: List<Game>, game: Game) {
  reply = send(game)
  if saved.first_where(it => it.venue == game.venue and it.number == game.number) is some(first) {
    if first == Game { ..game, played_at: first.played_at } {
      expect reply.status == :resent and reply.ranks() == model_ranks(saved, first)
    } else {
      expect reply.status == :number_taken
    }
  } else if game.played_at == time_of(:before_2020) or game.played_at == time_of(:tomorrow) {
    expect reply.status == :wrong_clock
  } else {
    saved.push(game)
    expect reply.status == :entered and reply.ranks() == model_ranks(saved, game)
  }

  expect stored_rows("plays").size == saved.size
}

test "statuses, seasons and ranks agree with a plain list of plays" (steps: Steps) {
  with_server(() => {
    var saved = List<Game>()
    for step in steps {
      match step {
        :attempt(attempt) => send_to_both(edit saved, attempt.game())
        :resend(which, when) => if not saved.is_empty() {
          send_to_both(edit saved, Game {
            ..saved[Int(which) % saved.size],
            played_at: time_of(when),
          })
        }
        :crash => cut_power_and_restart()
      }
    }
  })
}

// ## Starting and stopping

test "a shutdown answers a play that's being saved" {
  with_server(() => {
    since = checkpoint()
    set_disk_fault(:slow(1s))
    (reply, _) = tasks.all(
      () => send(Game { number: 1 }),
      () => {
        wait(100ms)
        send_sigterm()
      },
    )
    expect reply.status == :entered and since.exit_codes() == [0]
  })
}
