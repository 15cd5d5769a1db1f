// Compares the whole server with a plain list of plays.
import server/scenarios { stored_rows }
import ../cabinet { Game, scene_start, send }
import ../main { cut_power_and_restart, with_server }

with scenarios

// Each part has few values, so that plays often share a number, a board or a score.
type Bit = u8 where it <= 1
type When = before_2020 | last_year | new_year | tomorrow
data Attempt { venue: Bit, number: u8, score: Bit, continues: Bit, when: When }
type Step = attempt(Attempt) | resend(u8, When) | crash
type Steps = List<Step> where it.size <= 24

table time_of(when: When) -> u64 {
  :before_2020 => 1_577_836_799
  :last_year   => 1_798_761_599
  :new_year    => 1_798_761_600
  :tomorrow    => scene_start + 86_400
}

fn Attempt.game(self) -> Game {
  Game {
    venue: 1 + u32(@venue),
    number: @number % 8,
    score: @score,
    continues: @continues,
    played_at: time_of(@when),
  }
}

fn model_ranks(saved: [Game], mine: Game) -> Text {
  world = saved.filter(it => it.played_at == mine.played_at and it.continues == mine.continues)
  local = world.filter(it => it.venue == mine.venue)
  season = if mine.played_at == time_of(:last_year) { "2026-Q4" } else { "2027-Q1" }
  "{season}, {model_rank(local, mine)} here, {model_rank(world, mine)} worldwide"
}

fn model_rank(board: [Game], mine: Game) -> Text {
  "{1 + board.count(it => it.score > mine.score)} of {board.size}"
}

fn send_to_both(edit saved: List<Game>, game: Game) {
  reply = send(game)
  if saved.first_where(it => it.venue == game.venue and it.number == game.number) is some(first) {
    if first == Game { ..game, played_at: first.played_at } {
      expect reply.status == :resent and reply.ranks() == model_ranks(saved, first)
    } else {
      expect reply.status == :number_taken
    }
  } else if game.played_at == time_of(:before_2020) or game.played_at == time_of(:tomorrow) {
    expect reply.status == :wrong_clock
  } else {
    saved.push(game)
    expect reply.status == :entered and reply.ranks() == model_ranks(saved, game)
  }

  expect stored_rows("plays").size == saved.size
}

test "statuses, seasons and ranks agree with a plain list of plays" (steps: Steps) {
  with_server(() => {
    var saved = List<Game>()
    for step in steps {
      match step {
        :attempt(attempt) => send_to_both(edit saved, attempt.game())
        :resend(which, when) => if not saved.is_empty() {
          send_to_both(edit saved, Game {
            ..saved[Int(which) % saved.size],
            played_at: time_of(when),
          })
        }
        :crash => cut_power_and_restart()
      }
    }
  })
}
