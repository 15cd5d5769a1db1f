// A page of a high-score table.
import ./board { Board, Ranking, Season, every_venue, season_of }
import ./places { Plays, board_size, plays_at }
import ./play { Initials, Play, PlayId, Rules, Score, UnixTime, Venue }
import ./standing { rank_of }
import ./state { State }

const rows_per_page = 10

pub type Scope = local | world

// Positions count rows, so ties share a rank but never a position.
pub type Position = u64 where it >= 1

pub data Query {
  season: Season?,  // none for the current one
  rules: Rules,
  scope: Scope,
  ranking: Ranking,
  first: Position,
}

pub data Row { initials: Initials, score: Score, rank: Size, venue: Venue, played_at: UnixTime }
pub type Rows = List<Row> where it.size <= rows_per_page
pub data Page { season: Season, board_size: Size, rows: Rows }

pub fn page_for(state: State, asker: Venue, query: Query, now: UnixTime) -> Page {
  board = Board {
    season: query.season else season_of(now),
    rules: query.rules,
    venue: if query.scope is :local { asker } else { every_venue },
  }

  match query.ranking {
    :plays => page_of(state.plays, board, query.first)
    :players => page_of(state.bests.plays, board, query.first)
  }
}

fn page_of(plays: Plays, board: Board, first: Position) -> Page {
  size = board_size(plays, board)
  if first > u64(size) {
    return Page { season: board.season, board_size: size, rows: [] }
  }

  found = plays_at(plays, board, Size(first - 1), rows_per_page)
  rows = found.map(((id, play)) => row_of(plays, board, id, play))
  Page { season: board.season, board_size: size, rows }
}

fn row_of(plays: Plays, board: Board, id: PlayId, play: Play) -> Row {
  Row {
    initials: play.initials,
    score: play.score,
    rank: rank_of(plays, board, play.score),
    venue: id.venue,
    played_at: play.played_at,
  }
}
