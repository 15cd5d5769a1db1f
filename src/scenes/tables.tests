// High-score tables.
import server/scenarios { move_clock, stored_rows }
import ../cabinet {
  Game, Listing, Row, list, scene_start, send, send_bytes, table_of, try_list, world_plays,
}
import ../main { with_clock_stopped, with_server }
import ./sample_boards {
  enter_fifteen_plays_by_fourteen_players, enter_ten_plays_by_five_players, game_by,
}

with scenarios

test "a table lists the plays or the players of a venue or the world, from any position" {
  with_server(() => {
    enter_ten_plays_by_five_players()
    expect table_of(Listing {})
      == "2027-Q1, 5: #1 ACE 900 @1, #2 ACE 650 @2, #2 DEE 650 @1, #4 BOB 600 @1, #4 CAT 600 @1"
    expect list(Listing {}).rows[3].played_at == game_by(4, "BOB", 600).played_at
    expect table_of(Listing { position: 3 })
      == "2027-Q1, 5: #2 DEE 650 @1, #4 BOB 600 @1, #4 CAT 600 @1"
    expect table_of(Listing { position: 6 }) == "2027-Q1, 5:"
    expect table_of(Listing { position: u64.max_value() }) == "2027-Q1, 5:"
    expect table_of(Listing { venue: 2, world: 0 }) == "2027-Q1, 1: #1 ACE 650 @2"

    plays = list(Listing { players: 0 })
    expect plays.board_size == 10
    expect plays.rows.map(row => row.rank) == [1, 2, 3, 4, 4, 6, 6, 6, 9, 10]
    expect send_bytes(Listing { players: 0 }.datagram()).size == 384
  })
}

test "the current season goes by the server's clock" {
  with_server(() => {
    _ = send(Game { number: 1 })
    move_clock(24h * 45)
    expect table_of(Listing {}) == "2027-Q2, 0:"
    reply = try_list(Listing {}) else panic("there was no reply")
    expect reply.server_time - (scene_start + 45 * 86_400) < 60
  })
}

test "a table request with a field out of range is refused" {
  with_server(() => {
    for listing in [
      Listing { position: 0 },
      Listing { world: 2 },
      Listing { players: 2 },
      Listing { year: 2026, quarter: 0 },
      Listing { year: 2026, quarter: 5 },
      Listing { year: 0, quarter: 1 },
      Listing { year: 1969, quarter: 1 },
      Listing { year: 10_000, quarter: 1 },
      Listing { position: 0, rows: 5 },
    ] {
      expect try_list(listing)?.status == :invalid
    }

    expect table_of(Listing { year: 9999, quarter: 4 }) == "9999-Q4, 0:"
  })
}

test "a table request's number is only echoed" {
  with_server(() => {
    _ = send(Game { number: 1 })
    expect list(Listing { number: 1 }) == list(Listing { number: 2 })
    expect stored_rows("plays").size == 1
    expect send(Game { number: 2 }).status == :entered
  })
}

test "players who tie in the same second are each on one page" {
  with_server(() => {
    games = List.filled_by(25, i => Game {
      cabinet: u32(i / 5),
      number: u64(i % 5),
      score: 100,
      initials: "{999 - i}",
    })

    for i in 0..25 { _ = send(games[i * 7 % 25]) }

    pages = [u64(1), 11, 21].map(position => list(Listing { position }).rows)
    expect pages.map(rows => rows.size) == [10, 10, 5]
    expect pages.flat_map(rows => rows.map(row => "#{row.rank} {row.initials}"))
      == games.map(game => "#1 {game.initials}")
  })
}

// ## The rows wanted

test "a table has the rows wanted, or all that remain" {
  with_server(() => {
    enter_fifteen_plays_by_fourteen_players()
    expect table_of(world_plays(1, rows: 5))
      == "2027-Q1, 15: #1 AAA 900 @1, #2 AAA 800 @1, #3 BBB 700 @1, #4 CCC 600 @1, #4 DDD 600 @1"
    expect table_of(world_plays(6, rows: 3))
      == "2027-Q1, 15: #4 EEE 600 @1, #7 FFF 500 @1, #8 GGG 450 @1"
    expect list(world_plays(9, rows: 12)).rows.map(row => row.initials).join(" ")
      == "HHH III JJJ KKK LLL MMM NNN"

    expect list(world_plays(1, rows: 12)).rows.size == 12
    expect table_of(world_plays(1, rows: 12)).ends_with("#12 KKK 250 @1")
    expect table_of(world_plays(5, rows: 1)) == "2027-Q1, 15: #4 DDD 600 @1"
    expect table_of(world_plays(16, rows: 1)) == "2027-Q1, 15:"
  })
}

test "a venue's own table of players has the rows wanted too" {
  with_server(() => {
    enter_fifteen_plays_by_fourteen_players()
    eleven = Listing { world: 0, rows: 11 }
    expect list(eleven).rows.size == 11
    expect table_of(eleven).starts_with("2027-Q1, 13: #1 AAA 900 @1, #2 BBB 700 @1,")
    expect table_of(eleven).ends_with("#11 KKK 250 @1")
    expect table_of(Listing { venue: 2, world: 0, rows: 5 }) == "2027-Q1, 1: #1 NNN 100 @2"
  })
}

test "0 rows wanted means ten" {
  with_clock_stopped(() => {
    enter_fifteen_plays_by_fourteen_players()
    (zero, ten) = (world_plays(1, rows: 0), world_plays(1, rows: 10))
    expect list(zero).rows.size == 10 and table_of(zero).ends_with("#10 III 350 @1")
    expect send_bytes(zero.datagram()) == send_bytes(ten.datagram())
  })
}

test "a request for over 20 rows is refused, even on an empty board" {
  with_server(() => {
    enter_fifteen_plays_by_fourteen_players()
    for rows in u8(21)..=255 {
      expect try_list(world_plays(1, rows))?.status == :invalid
      expect try_list(Listing { year: 9999, quarter: 4, rows })?.status == :invalid
    }
  })
}

test "a reply stops at 13 rows, so that it's smaller than its request" {
  with_server(() => {
    enter_fifteen_plays_by_fourteen_players()
    for rows in u8(1)..=20 {
      listing = world_plays(1, rows)
      expect list(listing).rows.size == min(rows, 13)
      expect send_bytes(listing.datagram()).size < listing.datagram().size
    }

    expect table_of(world_plays(14, rows: 20)) == "2027-Q1, 15: #14 MMM 150 @1, #15 NNN 100 @2"
  })
}

test "paging shows each row once, even if the rows wanted change from page to page" {
  with_server(() => {
    enter_fifteen_plays_by_fourteen_players()
    whole = list(world_plays(1, rows: 0)).rows + list(world_plays(11, rows: 0)).rows
    for first in u8(0)..=20 {
      for second in u8(0)..=20 {
        var seen = List<Row>()
        for rows in [first, second, 20] {
          seen.append(list(world_plays(u64(1 + seen.size), rows)).rows)
        }

        expect seen == whole
      }
    }
  })
}

test "a board that changes between pages may repeat a row, and leave out the new one" {
  with_server(() => {
    for game in [game_by(1, "AAA", 300), game_by(2, "BBB", 200), game_by(3, "CCC", 100)] {
      expect send(game).status == :entered
    }

    expect table_of(world_plays(1, rows: 2)) == "2027-Q1, 3: #1 AAA 300 @1, #2 BBB 200 @1"
    expect send(game_by(4, "DDD", 400)).status == :entered
    expect table_of(world_plays(3, rows: 2)) == "2027-Q1, 4: #3 BBB 200 @1, #4 CCC 100 @1"
  })
}
