// A player's standing, which is that of their best.
import server/scenarios { set_disk_fault }
import ../cabinet { Game, Listing, Standings, describe, send, standings_for, summary, table_of }
import ../main { with_server }
import ./sample_boards { enter_six_plays_by_four_players, enter_ten_plays_by_five_players, game_by }

with scenarios

test "a play in version 2 is ranked among players, and its copy in version 1 among plays" {
  with_server(() => {
    enter_six_plays_by_four_players()
    game = game_by(7, "DEE", 500)
    dee = standings_for(game, :entered)
    expect summary(dee) == "best 500 (1), 4 of 4, 5 of 5" and dee.local.milestone == (3, 100)
    expect describe(dee.local.ahead) == "#2 CAT 600 +101, #2 BOB 600 +101, #1 ACE 900 +401"

    reply = send(Game { ..game, version: 1 })
    expect reply.status == :resent and reply.ranks() == "2027-Q1, 6 of 6 here, 7 of 7 worldwide"
  })
}

test "a player's standing is that of their best, on any cabinet, as it is now" {
  with_server(() => {
    enter_six_plays_by_four_players()
    _ = send(game_by(7, "DEE", 500))

    ace = standings_for(Game { ..game_by(8, "ACE", 100), cabinet: 2 }, :entered)
    expect summary(ace) == "best 900 (0), 1 of 4, 1 of 5"
    expect describe(ace.local.behind) == "#2 BOB 600 +0, #2 CAT 600 +0, #4 DEE 500 +0"
    expect describe(ace.world.behind) == "#2 ACE 650 +0, #3 BOB 600 +0, #3 CAT 600 +0"

    expect standings_for(game_by(9, "BOB", 600), :entered).best == (600, 0)

    dee = standings_for(game_by(10, "DEE", 650), :entered)
    expect summary(dee) == "best 650 (1), 2 of 4, 2 of 5" and dee.local.milestone == (1, 250)
    expect standings_for(game_by(7, "DEE", 500), :resent) == Standings { ..dee, best: (650, 0) }
  })
}

test "initials that differ in case or spacing are different players" {
  with_server(() => {
    for at, initials in ["AB ", " AB", "A B", "ab ", "   "] {
      standings = standings_for(game_by(u64(at), initials, 100), :entered)
      expect summary(standings) == "best 100 (1), 1 of {at + 1}, 1 of {at + 1}"
    }
  })
}

test "a play in version 2 is refused just as in version 1, and is then nobody's best" {
  with_server(() => {
    first = game_by(1, "ACE", 100)
    _ = send(first)
    better = game_by(2, "ACE", 900)
    expect send(Game { ..better, number: 1 }).status == :number_taken
    expect send(Game { ..better, played_at: 600 }).status == :wrong_clock
    expect send(Game { ..better, score: u64.max_value() }).status == :invalid
    set_disk_fault(:full)
    expect send(better).status == :try_later
    expect standings_for(first, :resent).best == (100, 1)
  })
}

test "a late play may become its player's best, but only in its own season and under its rules" {
  with_server(() => {
    enter_ten_plays_by_five_players()
    new_year: u64 = 1_798_761_600
    late = Game { ..game_by(11, "CAT", 600), played_at: new_year }
    expect standings_for(late, :entered).best == (600, 1)
    expect send(Game { ..game_by(12, "DEE", 5_000), played_at: new_year - 1 }).ranks()
      == "2026-Q4, 1 of 1 here, 1 of 1 worldwide"
    expect send(Game { ..game_by(13, "DEE", 9_000), continues: 1 }).ranks()
      == "2027-Q1, 1 of 1 here, 1 of 1 worldwide"

    expect table_of(Listing {})
      == "2027-Q1, 5: #1 ACE 900 @1, #2 ACE 650 @2, #2 DEE 650 @1, #4 CAT 600 @1, #4 BOB 600 @1"
    expect table_of(Listing { year: 2026, quarter: 4 }) == "2026-Q4, 1: #1 DEE 5000 @1"
    expect table_of(Listing { continues: 1 }) == "2027-Q1, 1: #1 DEE 9000 @1"
  })
}
