// A play's ranks, rivals and milestones.
import server/scenarios
import ../cabinet { Game, describe, send, standings_for }
import ../main { with_server }

with scenarios

test "a play is ranked at its venue and worldwide, and equal scores share a rank" {
  with_server(() => {
    expect send(Game { number: 1, score: 500 }).ranks() == "2027-Q1, 1 of 1 here, 1 of 1 worldwide"
    expect send(Game { number: 2, score: 900, venue: 2 }).ranks()
      == "2027-Q1, 1 of 1 here, 1 of 2 worldwide"
    expect send(Game { number: 3, score: 500 }).ranks() == "2027-Q1, 1 of 2 here, 2 of 3 worldwide"
    expect send(Game { number: 4, score: 499 }).ranks() == "2027-Q1, 3 of 3 here, 4 of 4 worldwide"

    // A resent play is told where it stands now.
    expect send(Game { number: 1, score: 500 }).ranks() == "2027-Q1, 1 of 3 here, 2 of 4 worldwide"
  })
}

test "a reply has the nearest rivals, and the points that would pass each" {
  with_server(() => {
    for number, (initials, score, venue) in [
      ("TOP", 9_000, 2),
      ("BOB", 1_500, 1),
      ("CY ", 1_200, 2),
      ("DEE", 1_001, 2),
      ("TIE", 1_000, 2),
      ("LOW", 10, 1),
    ] {
      _ = send(Game { number: u64(number), initials, score: u64(score), venue: u32(venue) })
    }

    standings = send(Game { number: 9, score: 1_000 }).standings else panic("it was refused")
    expect describe(standings.local.ahead) == "#1 BOB 1500 +501"
    expect describe(standings.local.behind) == "#3 LOW 10 +0"
    expect describe(standings.world.ahead) == "#4 DEE 1001 +2, #3 CY  1200 +201, #2 BOB 1500 +501"
    expect describe(standings.world.behind) == "#5 TIE 1000 +1, #7 LOW 10 +0"
  })
}

test "a reply has the next milestone on each board, unless the play leads it" {
  with_server(() => {
    for number in u64(1)..=12 { _ = send(Game { number, score: number * 100, venue: 2 }) }

    standings = send(Game { number: 1, score: 150 }).standings else panic("it was refused")
    expect standings.local.rank == 1 and standings.local.milestone == (0, 0)
    expect standings.world.rank == 12 and standings.world.milestone == (10, 150)
  })
}

test "the highest score allowed can be tied, but not passed" {
  with_server(() => {
    highest: u64 = 999_999_999_999_999_999
    expect send(Game { number: 1, initials: "AAA", score: highest }).status == :entered

    zero = standings_for(Game { number: 2, initials: "BBB", score: 0 }, :entered)
    expect zero.local == zero.world and zero.world.rank == 2 and zero.world.board_size == 2
    expect zero.world.milestone == (1, highest)
    expect describe(zero.world.ahead) == "#1 AAA {highest} +1000000000000000000"

    too_high = Game { number: 3, initials: "BBB", score: highest + 1 }
    expect send(too_high).status == :invalid

    tie = standings_for(Game { ..too_high, score: highest }, :entered)
    expect tie.local == tie.world and tie.world.rank == 1 and tie.world.board_size == 3
    expect tie.world.milestone == (0, 0)
    expect describe(tie.world.behind) == "#1 AAA {highest} +1, #3 BBB 0 +0"
  })
}

test "another game, another difficulty and bought continues each have their own boards" {
  with_server(() => {
    for game in [
      Game { number: 1, score: 9_000, game: 8 },
      Game { number: 2, score: 8_000, difficulty: 1 },
      Game { number: 3, score: 7_000, continues: 2 },
      Game { number: 4, score: 6_000, continues: 1 },
      Game { number: 5, score: 5_000 },
    ] {
      expect send(game).ranks() == "2027-Q1, 1 of 1 here, 1 of 1 worldwide"
    }
  })
}
