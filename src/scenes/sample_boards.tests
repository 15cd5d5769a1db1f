// Boards that several scenes begin with.
import ../cabinet { Game, send }

// Each is dated a second after the one with the number before.
pub fn game_by(number: u64, initials: Str, score: u64) -> Game {
  Game { number, initials, score, version: 2, played_at: 1_799_000_000 + number }
}

// ACE has the top three plays, BOB and CAT tie, and venue 2 has an ACE of its own.
pub fn enter_six_plays_by_four_players() {
  for game in [
    game_by(1, "ACE", 900),
    game_by(2, "ACE", 800),
    game_by(3, "ACE", 700),
    game_by(4, "BOB", 600),
    game_by(5, "CAT", 600),
    Game { ..game_by(6, "ACE", 650), venue: 2 },
  ] {
    expect send(Game { ..game, version: 1 }).status == :entered
  }
}

// The bests are ACE's 900, 650 for venue 2's ACE and for DEE, and 600 for BOB and for CAT.
pub fn enter_ten_plays_by_five_players() {
  enter_six_plays_by_four_players()
  for game in [
    game_by(7, "DEE", 500),
    Game { ..game_by(8, "ACE", 100), cabinet: 2 },
    game_by(9, "BOB", 600),
    game_by(10, "DEE", 650),
  ] {
    expect send(game).status == :entered
  }
}

// This is more than one reply can list. Three plays tie at rank 4, and only the last is venue 2's.
pub fn enter_fifteen_plays_by_fourteen_players() {
  for number, (initials, score) in [
    ("AAA", 900),
    ("AAA", 800),
    ("BBB", 700),
    ("CCC", 600),
    ("DDD", 600),
    ("EEE", 600),
    ("FFF", 500),
    ("GGG", 450),
    ("HHH", 400),
    ("III", 350),
    ("JJJ", 300),
    ("KKK", 250),
    ("LLL", 200),
    ("MMM", 150),
  ] {
    expect send(game_by(u64(number), initials, u64(score))).status == :entered
  }

  expect send(Game { ..game_by(14, "NNN", 100), venue: 2 }).status == :entered
}
