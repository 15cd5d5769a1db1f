// Data that earlier builds wrote still opens.
import server/scenarios { send_sigterm, start, write_file }
import ../cabinet { Game, Listing, scene_start, send, standings_for, summary, table_of }
import ../main { with_server }
import ./sample_boards { game_by }

with scenarios

fn start_on(data: [(Str, [u8])]) {
  send_sigterm()
  for (name, bytes) in data { write_file("old/{name}", bytes) }

  start(["--listen", "127.0.0.1:8090", "--venues", "venues.txt", "--data", "old"])
}

// An earlier build wrote this, and entered its one play in 1970. The log's spare room is left out.
const data_from_1970 = embed "../../test/data_from_1970/"

test "a play that was saved with a date before 2020 stays as it is" {
  with_server(() => {
    start_on(data_from_1970)
    reply = send(Game { number: 1, played_at: each(600, scene_start) })
    expect reply.status == :resent and reply.ranks() == "1970-Q1, 1 of 1 here, 1 of 1 worldwide"
    expect send(Game { number: 1, version: 2 }).ranks() == "1970-Q1, 1 of 1 here, 1 of 1 worldwide"
    expect table_of(Listing { year: 1970, quarter: 1 }) == "1970-Q1, 1: #1 ANN 1000 @1"
    expect send(Game { number: 2, played_at: 600 }).status == :wrong_clock
    expect send(Game { number: 2 }).ranks() == "2027-Q1, 1 of 1 here, 1 of 1 worldwide"
  })
}

// A build that kept no bests wrote this. It has the plays of `enter_six_plays_by_four_players`, and
// DEE's 500.
const data_without_bests = embed "../../test/data_without_bests/"

test "plays that were saved before there were boards of players count" {
  with_server(() => {
    start_on(data_without_bests)
    expect table_of(Listing {})
      == "2027-Q1, 5: #1 ACE 900 @1, #2 ACE 650 @2, #3 BOB 600 @1, #3 CAT 600 @1, #5 DEE 500 @1"
    expect summary(standings_for(game_by(7, "DEE", 500), :resent)) == "best 500 (1), 4 of 4, 5 of 5"
    expect summary(standings_for(game_by(8, "ACE", 1), :entered)) == "best 900 (0), 1 of 4, 1 of 5"
  })
}
