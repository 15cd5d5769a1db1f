// These tests run the real main on a simulated network, disk and clock.
import codec
import tasks
import server/scenarios {
  checkpoint, main_host, move_clock, power_loss, send_sigterm, set_disk_fault, start, stored_rows,
  wait, write_file,
}
import ./cabinet {
  Game, Reply, describe, key_of, scene_start, send, send_bytes, signed_by, venues_file,
}

with scenarios

pub fn with_server(scene: fn()) { with_server_for([1, 2], scene) }

pub fn with_server_for(venues: [u32], scene: fn()) {
  scenarios.run(
    main,
    settings: ["--listen", "127.0.0.1:8090", "--venues", "venues.txt"],
    files: [("venues.txt", venues_file(venues))],
    scene,
  )
}

// A request takes 100 ms of a scene's time, in which a venue's allowance would grow.
pub fn with_clock_stopped(scene: fn()) {
  with_server(() => {
    main_host().set_clock_speed(0)
    scene()
  })
}

pub fn run_clock_for(time: Duration) {
  main_host().set_clock_speed(100)
  wait(time)
  main_host().set_clock_speed(0)
}

pub fn cut_power_and_restart() {
  power_loss()
  start([])
}

test "a play is ranked at its venue and worldwide, and equal scores share a rank" {
  with_server(() => {
    expect send(Game { number: 1, score: 500 }).ranks() == "2027-Q1, 1 of 1 here, 1 of 1 worldwide"
    expect send(Game { number: 2, score: 900, venue: 2 }).ranks()
      == "2027-Q1, 1 of 1 here, 1 of 2 worldwide"
    expect send(Game { number: 3, score: 500 }).ranks() == "2027-Q1, 1 of 2 here, 2 of 3 worldwide"
    expect send(Game { number: 4, score: 499 }).ranks() == "2027-Q1, 3 of 3 here, 4 of 4 worldwide"

    // A resent play is told where it stands now.
    expect send(Game { number: 1, score: 500 }).ranks() == "2027-Q1, 1 of 3 here, 2 of 4 worldwide"
  })
}

test "a reply has the nearest rivals, and the points that would pass each" {
  with_server(() => {
    for number, (initials, score, venue) in [
      ("TOP", 9_000, 2),
      ("BOB", 1_500, 1),
      ("CY ", 1_200, 2),
      ("DEE", 1_001, 2),
      ("TIE", 1_000, 2),
      ("LOW", 10, 1),
    ] {
      _ = send(Game { number: u64(number), initials, score: u64(score), venue: u32(venue) })
    }

    standings = send(Game { number: 9, score: 1_000 }).standings else panic("it was refused")
    expect describe(standings.local.ahead) == "#1 BOB 1500 +501"
    expect describe(standings.local.behind) == "#3 LOW 10 +0"
    expect describe(standings.world.ahead) == "#4 DEE 1001 +2, #3 CY  1200 +201, #2 BOB 1500 +501"
    expect describe(standings.world.behind) == "#5 TIE 1000 +1, #7 LOW 10 +0"
  })
}

test "a reply has the next milestone on each board, unless the play leads it" {
  with_server(() => {
    for number in u64(1)..=12 { _ = send(Game { number, score: number * 100, venue: 2 }) }

    standings = send(Game { number: 1, score: 150 }).standings else panic("it was refused")
    expect standings.local.rank == 1 and standings.local.milestone == (0, 0)
    expect standings.world.rank == 12 and standings.world.milestone == (10, 150)
  })
}

test "another game, another difficulty and bought continues each have their own boards" {
  with_server(() => {
    for game in [
      Game { number: 1, score: 9_000, game: 8 },
      Game { number: 2, score: 8_000, difficulty: 1 },
      Game { number: 3, score: 7_000, continues: 2 },
      Game { number: 4, score: 6_000, continues: 1 },
      Game { number: 5, score: 5_000 },
    ] {
      expect send(game).ranks() == "2027-Q1, 1 of 1 here, 1 of 1 worldwide"
    }
  })
}

test "a play counts in the season when it was played, however late it's sent" {
  with_server(() => {
    april: u64 = 1_806_537_600
    expect send(Game { number: 1 }).ranks() == "2027-Q1, 1 of 1 here, 1 of 1 worldwide"

    move_clock(24h * 45)
    expect send(Game { number: 2, score: 5, played_at: april - 1 }).ranks()
      == "2027-Q1, 2 of 2 here, 2 of 2 worldwide"
    expect send(Game { number: 1, played_at: april }).ranks()
      == "2027-Q1, 1 of 2 here, 1 of 2 worldwide"
    expect send(Game { number: 3, score: 1, played_at: april }).ranks()
      == "2027-Q2, 1 of 1 here, 1 of 1 worldwide"
  })
}

test "a cabinet whose clock is a little fast can't enter a play in a season that hasn't begun" {
  with_server(() => {
    (next_season, ending) = each((1_806_537_600, "2027-Q1"), (1_830_297_600, "2027-Q4"))
    move_clock(Duration.from_seconds(next_season - scene_start) - 1m)
    expect send(Game { number: 1, score: 900, played_at: u64(next_season - 1) }).status == :entered

    game = Game { number: 2, score: 500, played_at: u64(next_season) }
    reply = send(game)
    expect reply.ranks() == "wrong_clock"

    // The cabinet corrects the play's time, and this copy arrives after midnight.
    wait(2m)
    expect send(Game { ..game, played_at: reply.server_time }).ranks()
      == "{ending}, 2 of 2 here, 2 of 2 worldwide"
  })
}

test "a resent play is entered once" {
  with_server(() => {
    expect send(Game { number: 1 }).status == :entered
    expect send(Game { number: 1 }).status == :resent
    expect send(Game { number: 1, played_at: scene_start - 60 }).status == :resent
    expect stored_rows("plays").size == 1
  })
}

test "each cabinet has its own play numbers, and can't use one twice" {
  with_server(() => {
    game = Game { number: u64.max_value() }
    expect send(game).status == :entered
    expect send(Game { ..game, cabinet: 2 }).status == :entered
    expect send(Game { ..game, venue: 2 }).status == :entered
    for other in [
      Game { ..game, score: 5 },
      Game { ..game, initials: "BOB" },
      Game { ..game, continues: 1 },
    ] {
      expect send(other).status == :number_taken
    }

    expect stored_rows("plays").size == 3
  })
}

test "a play from the future is refused with the server's time" {
  with_server(() => {
    reply = send(Game { number: 1, played_at: scene_start + 360 })
    expect reply.status == :wrong_clock and scene_start <= reply.server_time < scene_start + 60
    expect send(Game { number: 1, played_at: 253_402_300_799 }).status == :wrong_clock
    expect send(Game { number: 1, played_at: scene_start + 300 }).status == :entered

    move_clock(-24h)
    expect send(Game { number: 1, played_at: scene_start + 300 }).status == :resent
  })
}

test "a play from a cabinet whose clock was reset is refused, and counts once it's corrected" {
  with_server(() => {
    for number in u64(1)..=5 {
      _ = send(Game { number, score: 50_000 * number, initials: "BOB" })
    }

    game = Game { number: 6, score: 100, played_at: 600 }
    refusal = send(game)
    expect refusal.status == :wrong_clock
    expect send(Game { ..game, played_at: 946_685_400 }).status == :wrong_clock
    expect stored_rows("plays").size == 5

    corrected = send(Game { ..game, played_at: refusal.server_time })
    expect corrected.status == :entered
    expect corrected.ranks() == "2027-Q1, 6 of 6 here, 6 of 6 worldwide"

    late_copy = send(game)
    expect late_copy.status == :resent and late_copy.standings == corrected.standings

    // Statuses 2 and 4 come before 3, as status 1 does.
    expect send(Game { ..game, score: 101 }).status == :number_taken
    expect send(Game { ..game, number: 7, score: 1_000_000_000_000_000_000 }).status == :invalid
  })
}

test "a new play may be dated from the first second of 2020" {
  with_server(() => {
    expect send(Game { number: 1, played_at: 1_577_836_799 }).status == :wrong_clock
    reply = send(Game { number: 1, played_at: 1_577_836_800 })
    expect reply.status == :entered and reply.ranks() == "2020-Q1, 1 of 1 here, 1 of 1 worldwide"
  })
}

test "a play with a field out of range is refused" {
  with_server(() => {
    for game in [
      Game { number: 1, score: 1_000_000_000_000_000_000 },
      Game { number: 1, score: u64.max_value() },
      Game { number: 1, played_at: 253_402_300_800 },
      Game { number: 1, played_at: u64.max_value() },
      Game { number: 1, initials: "A\nB" },
      Game { number: 1, initials: "AB" },
      Game { number: 1, initials: "Aé" },
    ] {
      expect send(game).status == :invalid
    }

    expect stored_rows("plays").is_empty()
  })
}

test "the server doesn't start if two venues have one key, in whatever case" {
  with_server(() => {
    send_sigterm()
    key = codec.hex(key_of(1))
    first_lines = "1 {key}\n# The pier\n{venues_file([2])}"
    write_file("venues.txt", "{first_lines}3 {key.upper_ascii()}\n")
    since = checkpoint()
    start([])
    expect since.exit_codes() == [2] and since.output().is_empty()
    expect since.log_lines() == ["error: venues.txt: line 4 has the same key as line 1"]

    last_digit = if key.ends_with("0") { "1" } else { "0" }
    write_file("venues.txt", "{first_lines}3 {key.upper_ascii().first_bytes(63)}{last_digit}\n")
    start([])
    expect send(Game { number: 1 }).status == :entered
    expect send_bytes(signed_by(1, Game { number: 1, venue: 3 }.message())).is_empty()
  })
}

test "no reply and no line of the log has a venue's key" {
  with_server(() => {
    since = checkpoint()
    game = Game { number: 1 }
    var replies = [
      game,
      game,
      Game { ..game, score: 5 },
      Game { number: 2, played_at: scene_start + 3_600 },
      Game { number: 2, initials: "" },
    ].map(it => send_bytes(it.datagram()))

    replies.push(send_bytes(signed_by(2, game.message())))
    set_disk_fault(:full)
    replies.push(send_bytes(Game { number: 2 }.datagram()))
    expect since.was_logged("can't save a play")

    shown = concat([replies.flat_map(it => it), since.log_lines().join("\n"), since.output()])
    for key in [key_of(1), key_of(2)] {
      expect not shown.contains(key) and not shown.contains(codec.hex(key))
    }
  })
}

// ## Every bit counts

// Each of these differs from `game` in one bit of its rules.
fn with_other_rules(game: Game) -> List<Game> {
  List.filled_by(32, bit => Game { ..game, game: game.game ^ u32(1 << bit) })
    + List.filled_by(32, bit => Game { ..game, difficulty: game.difficulty ^ u32(1 << bit) })
    + List.filled_by(16, bit => Game { ..game, continues: game.continues ^ u16(1 << bit) })
}

// Enters the games, and returns the replies to their resends once they've been read back from disk.
fn enter_and_restart(games: [Game]) -> List<Reply> {
  for game in games { expect send(game).status == :entered }

  cut_power_and_restart()
  replies = games.map(game => send(game))
  expect replies.all(reply => reply.status == :resent)
  replies
}

test "rules that differ in any one bit have their own boards" {
  with_server(() => {
    bits = each(u32(0), u32.max_value())
    first = Game { number: 0, game: bits, difficulty: bits, continues: u16.wrap(bits) }
    var games = with_other_rules(first) + [first]
    for number in 0..games.size { games[number].number = u64(number) }

    for reply in enter_and_restart(games) {
      expect reply.ranks() == "2027-Q1, 1 of 1 here, 1 of 1 worldwide"
    }
  })
}

test "a copy that differs in any one bit of its rules or its score isn't a resend" {
  with_server(() => {
    game = Game { number: 1 }
    expect send(game).status == :entered

    other_scores = List.filled_by(60, bit => Game { ..game, score: game.score ^ u64(1 << bit) })
    for other in with_other_rules(game) + other_scores {
      expect send(other).status == :number_taken
    }
  })
}

test "cabinet or play numbers that differ in any one bit belong to different plays" {
  with_server(() => {
    games = List.filled_by(32, bit => Game { cabinet: u32(1 << bit), number: 0 })
      + List.filled_by(64, bit => Game { cabinet: 0, number: u64(1) << bit })
      + [Game { cabinet: 0, number: 0 }]

    for reply in enter_and_restart(games) {
      expect reply.ranks() == "2027-Q1, 1 of 97 here, 1 of 97 worldwide"
    }
  })
}

test "venues that differ in any one bit have their own boards" {
  venues = List.filled_by(32, bit => ~u32(1 << bit)) + [u32.max_value()]
  with_server_for(venues, () => {
    for reply in enter_and_restart(venues.map(venue => Game { number: 1, venue })) {
      expect reply.ranks() == "2027-Q1, 1 of 1 here, 1 of 33 worldwide"
    }
  })
}

// ## Against a plain list

// Each part has few values, so that plays often share a number, a board or a score.
type Bit = u8 where it <= 1
type When = before_2020 | last_year | new_year | tomorrow
data Attempt { venue: Bit, number: u8, score: Bit, continues: Bit, when: When }
type Step = attempt(Attempt) | resend(u8, When) | crash
type Steps = List<Step> where it.size <= 24

table time_of(when: When) -> u64 {
  :before_2020 => 1_577_836_799
  :last_year   => 1_798_761_599
  :new_year    => 1_798_761_600
  :tomorrow    => scene_start + 86_400
}

fn Attempt.game(self) -> Game {
  Game {
    venue: 1 + u32(@venue),
    number: @number % 8,
    score: @score,
    continues: @continues,
    played_at: time_of(@when),
  }
}

fn model_ranks(saved: [Game], mine: Game) -> Text {
  world = saved.filter(it => it.played_at == mine.played_at and it.continues == mine.continues)
  local = world.filter(it => it.venue == mine.venue)
  season = if mine.played_at == time_of(:last_year) { "2026-Q4" } else { "2027-Q1" }
  "{season}, {model_rank(local, mine)} here, {model_rank(world, mine)} worldwide"
}

fn model_rank(board: [Game], mine: Game) -> Text {
  "{1 + board.count(it => it.score > mine.score)} of {board.size}"
}

fn send_to_both(edit saved: List<Game>, game: Game) {
  reply = send(game)
  if saved.first_where(it => it.venue == game.venue and it.number == game.number) is some(first) {
    if first == Game { ..game, played_at: first.played_at } {
      expect reply.status == :resent and reply.ranks() == model_ranks(saved, first)
    } else {
      expect reply.status == :number_taken
    }
  } else if game.played_at == time_of(:before_2020) or game.played_at == time_of(:tomorrow) {
    expect reply.status == :wrong_clock
  } else {
    saved.push(game)
    expect reply.status == :entered and reply.ranks() == model_ranks(saved, game)
  }

  expect stored_rows("plays").size == saved.size
}

test "statuses, seasons and ranks agree with a plain list of plays" (steps: Steps) {
  with_server(() => {
    var saved = List<Game>()
    for step in steps {
      match step {
        :attempt(attempt) => send_to_both(edit saved, attempt.game())
        :resend(which, when) => if not saved.is_empty() {
          send_to_both(edit saved, Game {
            ..saved[Int(which) % saved.size],
            played_at: time_of(when),
          })
        }
        :crash => cut_power_and_restart()
      }
    }
  })
}

// ## Starting and stopping

test "a shutdown answers a play that's being saved" {
  with_server(() => {
    since = checkpoint()
    set_disk_fault(:slow(1s))
    (reply, _) = tasks.all(
      () => send(Game { number: 1 }),
      () => {
        wait(100ms)
        send_sigterm()
      },
    )
    expect reply.status == :entered and since.exit_codes() == [0]
  })
}
