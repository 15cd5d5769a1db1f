// A page of a high-score table.
import ./board { Board, Ranking, Season, every_venue, season_of }
import ./places { Plays, board_size, plays_at, plays_on, store_counts_right }
import ./play { Initials, Play, PlayId, Rules, Score, UnixTime, Venue }
import ./standing { rank_in, rank_of }
import ./state { State }

// One more row would make a reply larger than its request, and so of use for flooding a forged
// address. A cabinet that wants more asks again.
const max_rows_per_page = 13

pub type Scope = local | world

// Positions count rows, so ties share a rank but never a position.
pub type Position = u64 where it >= 1
pub type RowsWanted = u8 where 1 <= it <= 20

pub data Query {
  season: Season?,  // none for the current one
  rules: Rules,
  scope: Scope,
  ranking: Ranking,
  first: Position,
  rows_wanted: RowsWanted,
}

pub data Row { initials: Initials, score: Score, rank: Size, venue: Venue, played_at: UnixTime }
pub type Rows = List<Row> where it.size <= max_rows_per_page
pub data Page { season: Season, board_size: Size, rows: Rows }

// The plays that a query is about. This knows nothing of boards or the index.
spec fn Query.field(self, plays: Plays, asker: Venue, season: Season) -> [(PlayId, Play)] {
  plays.entries().filter(((id, play)) => {
    play.rules == @rules
      and season_of(play.played_at) == season
      and (@scope is :world or id.venue == asker)
  })
}

spec fn Row.shows(self, id: PlayId, play: Play) -> Bool {
  @initials == play.initials
    and @score == play.score
    and @venue == id.venue
    and @played_at == play.played_at
}

spec fn Page.is_from(self, field: [(PlayId, Play)]) -> Bool {
  every row in @rows {
    any (id, play) in field { row.shows(id, play) }
  }
}

spec fn Page.is_ranked_in(self, field: [(PlayId, Play)]) -> Bool {
  @board_size == field.size and every row in @rows { row.rank == rank_in(field, row.score) }
}

pub fn page_for(state: State, asker: Venue, query: Query, now: UnixTime) -> Page {
  spec plays = if query.ranking is :players { state.bests.plays } else { state.plays }
  claim result.season == (query.season else season_of(now))
  claim result.rows.size <= query.rows_wanted

  // Each row is one of the plays that were asked about, with the rank that its standing gives.
  claim result.is_from(query.field(plays, asker, result.season))
  claim if store_counts_right(plays) {
    result.is_ranked_in(query.field(plays, asker, result.season))
  }

  board = Board {
    season: query.season else season_of(now),
    rules: query.rules,
    venue: if query.scope is :local { asker } else { every_venue },
  }

  prove identical(plays_on(plays, board), query.field(plays, asker, board.season))
  limit = min(query.rows_wanted, max_rows_per_page)
  match query.ranking {
    :plays => page_of(state.plays, board, query.first, limit)
    :players => page_of(state.bests.plays, board, query.first, limit)
  }
}

fn page_of(plays: Plays, board: Board, first: Position, limit: u8) -> Page {
  require limit <= max_rows_per_page

  claim result.rows.size <= limit
  claim result.season == board.season and result.is_from(plays_on(plays, board))
  claim if store_counts_right(plays) { result.is_ranked_in(plays_on(plays, board)) }

  size = board_size(plays, board)
  if first > u64(size) {
    return Page { season: board.season, board_size: size, rows: [] }
  }

  found = plays_at(plays, board, Size(first - 1), limit)
  rows = found.map(((id, play)) => row_of(plays, board, id, play))
  Page { season: board.season, board_size: size, rows }
}

fn row_of(plays: Plays, board: Board, id: PlayId, play: Play) -> Row {
  claim result.shows(id, play)
  claim if store_counts_right(plays) { result.rank == rank_in(plays_on(plays, board), play.score) }

  Row {
    initials: play.initials,
    score: play.score,
    rank: rank_of(plays, board, play.score),
    venue: id.venue,
    played_at: play.played_at,
  }
}
