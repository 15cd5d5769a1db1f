// Compares the standings and tables with a model that keeps a plain list of plays, and scans it.
import random
import ./page { Query, Row, Scope, page_for }
import ./play { Play, Rules, UnixTime, max_score }
import ./state { State }

// The times are either side of two changes of season.
table When       | time: UnixTime | year: u16 | quarter: u8 {
  start_of_2027  | 1_798_761_600  | 2027      | 1
  end_of_march   | 1_806_537_599  | 2027      | 1
  start_of_april | 1_806_537_600  | 2027      | 2
  start_of_2028  | 1_830_297_600  | 2028      | 1
}

table Variant | game: u32 | difficulty: u32 | continues: u16 {
  standard    | 1         | 1               | 0
  other_game  | 2         | 1               | 0
  easier      | 1         | 0               | 0
  continued   | 1         | 1               | 1
}

data Game { id: PlayId, player: u16, score: Score, when: When, variant: Variant }

const long_after = Moment.from_seconds(2_000_000_000)

fn Game.initials(self) -> Text { "{(@player % 1000).zero_pad(3)}" }

fn Game.play(self) -> Play {
  rules = Rules {
    game: @variant.game,
    difficulty: @variant.difficulty,
    continues: @variant.continues,
  }

  Play { rules, score: @score, initials: @initials(), played_at: @when.time }
}

fn in_order(games: [Game]) -> List<Game> {
  games.sorted_by(it => (-it.score, it.when.time, it.id.venue, it.id.cabinet, it.id.number))
}

fn Game.is_by_player_of(self, other: Game) -> Bool {
  @id.venue == other.id.venue and @player % 1000 == other.player % 1000
}

fn model_bests(board: [Game]) -> List<Game> {
  var bests = List<Game>()
  for game in in_order(board) {
    if not bests.any(best => best.is_by_player_of(game)) { bests.push(game) }
  }

  bests
}

fn model_rank(board: [Game], score: Int) -> Int { 1 + board.count(game => game.score > score) }

fn model_rival(board: [Game], mine: Game, rival: Game) -> Rival {
  Rival {
    initials: rival.initials(),
    score: rival.score,
    rank: model_rank(board, rival.score),
    points_to_pass: u64(max(rival.score + 1 - mine.score, 0)),
  }
}

// Tying with whoever holds a place is enough to share it.
fn model_milestone(board: [Game], mine: Game) -> Milestone? {
  goal = try [1, 3, 10, 25, 50, 100, 250, 500].last_where(it => it < model_rank(board, mine.score))
  scores = board.map(game => game.score).sorted().reversed()
  Milestone { rank: goal, points_needed: scores[goal - 1] - mine.score }
}

fn expect_standing(standing: Standing, board: [Game], mine: Game) {
  expect standing.rank == model_rank(board, mine.score)
  expect standing.board_size == board.size
  expect standing.milestone == model_milestone(board, mine)

  others = in_order(board.filter(game => game.id != mine.id))
  ahead = others.filter(game => game.score > mine.score).reversed()
  behind = others.filter(game => game.score <= mine.score)
  expect standing.ahead == ahead.first_items(3).map(game => model_rival(board, mine, game))
  expect standing.behind == behind.first_items(3).map(game => model_rival(board, mine, game))
}

fn expect_both_boards(standings: Standings, world: [Game], mine: Game) {
  expect standings.season.year == mine.when.year and standings.season.quarter == mine.when.quarter
  expect_standing(standings.world, world, mine)
  expect_standing(standings.local, world.filter(game => game.id.venue == mine.id.venue), mine)
}

fn model_world(games: [Game], mine: Game) -> List<Game> {
  games.filter(game => {
    game.variant == mine.variant
      and game.when.year == mine.when.year
      and game.when.quarter == mine.when.quarter
  })
}

fn expect_standings(state: State, games: [Game], mine: Game) {
  world = model_world(games, mine)
  standings = standings_among(state, :plays, mine.id)
  expect standings.best is none
  expect_both_boards(standings, world, mine)

  bests = model_bests(world)
  best = bests.first_where(game => game.is_by_player_of(mine)) else panic("it's on the board")
  as_player = standings_among(state, :players, mine.id)
  expect as_player.best == PersonalBest { score: best.score, is_this_play: best.id == mine.id }
  expect_both_boards(as_player, bests, best)
}

fn model_rows(board: [Game]) -> List<Row> {
  in_order(board).map(game => Row {
    initials: game.initials(),
    score: game.score,
    rank: model_rank(board, game.score),
    venue: game.id.venue,
    played_at: game.when.time,
  })
}

// Reads the four tables that this game is ranked in, from every position and in several lengths.
fn expect_tables(state: State, games: [Game], mine: Game) {
  world = model_world(games, mine)
  local = world.filter(game => game.id.venue == mine.id.venue)
  for (scope, board) in [(Scope.local, local), (Scope.world, world)] {
    for ranking in Ranking.all {
      rows = model_rows(if ranking is :players { model_bests(board) } else { board })
      for skipped in 0..=rows.size {
        for wanted in [10, 1 + skipped % 20] {
          query = Query {
            season: none,
            rules: mine.play().rules,
            scope,
            ranking,
            first: u64(skipped + 1),
            rows_wanted: u8(wanted),
          }

          shown = page_for(state, mine.id.venue, query, mine.when.time)
          expect shown.board_size == rows.size
          expect shown.rows == rows[skipped..].first_items(wanted).first_items(13)
        }
      }
    }
  }
}

// Checks each game as it's entered, and again at the end, along with every table.
fn expect_same_as_model(sent: [Game]) {
  var state = State.new(), games = List<Game>()
  for game in sent {
    is_new = not games.any(earlier => earlier.id == game.id)
    expect (state.enter(game.id, game.play(), long_after) is :new) == is_new
    if is_new {
      games.push(game)
      expect_standings(state, games, game)
    }
  }

  var boards = Set<Board>()
  for game in games {
    expect_standings(state, games, game)
    if boards.add(local_board(game.id, game.play())) { expect_tables(state, games, game) }
  }
}

test "standings agree with the model" (sent: List<Game>) {
  set_time_limit(120s)
  expect_same_as_model(sent)
}

test "standings agree with the model on crowded boards" {
  var rng = random.new(1)

  // The narrow ranges are full of ties, and the last is at the highest score there can be.
  (lowest, spread) = each((0, 1), (0, 12), (0, 100_000), (0, max_score + 1), (max_score - 5, 6))
  players = each(12, 1000)
  sent = List.filled_by(400, i => Game {
    id: PlayId {
      venue: u32(1 + rng.below(2)),
      cabinet: u32(rng.below(2)),
      number: u64(rng.below(300)),
    },
    player: u16(i % players),
    score: lowest + rng.below(spread),
    when: When.all[rng.below(1 + rng.below(4))],
    variant: Variant.all[rng.below(1 + rng.below(4))],
  })

  expect_same_as_model(sent)
}

test "a table can begin anywhere in a tie, however high or low its ids" {
  var sent = List<Game>()
  for venue in [u32.max_value(), 1, 2, 1 << 31] {
    for cabinet in [u32.max_value(), 0, 1, 1 << 31] {
      for number in [u64.max_value(), u64.max_value() - 1, 0, 1, u64(1) << 63] {
        id = PlayId { venue, cabinet, number }
        player = u16(sent.size % 15)
        sent.push(Game { id, player, score: 100, when: :end_of_march, variant: :standard })
      }
    }
  }

  expect_same_as_model(sent)
}

test "the next milestone is the nearest one with a better rank" {
  milestones = [1, 3, 10, 25, 50, 100, 250, 500, 1_000, 2_500, 5_000, 10_000, 25_000]
  for rank in 1..30_000 {
    expect next_milestone_rank(rank) == milestones.last_where(it => it < rank)
  }

  expect next_milestone_rank(4_000_000_000) == 2_500_000_000
}
