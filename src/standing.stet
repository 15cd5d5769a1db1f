// Works out where a play stands on its boards.
import ./board { Board, Season, local_board, season_of, world_board }
import ./play { PlayId, Score }
import ./state { State }

pub data Standing { rank: Size, board_size: Size }
pub data Standings { season: Season, local: Standing, world: Standing }

// The play has to have been entered. It's read from the state, since a resent copy may have another
// time.
pub fn standings_of(state: State, id: PlayId) -> Standings {
  play = state.plays.get(id) else panic("the play has been entered")
  Standings {
    season: season_of(play.played_at),
    local: standing_on(state, local_board(id, play), play.score),
    world: standing_on(state, world_board(play), play.score),
  }
}

fn standing_on(state: State, board: Board, score: Score) -> Standing {
  Standing { rank: rank_of(state, board, score), board_size: state.board_size(board) }
}

fn rank_of(state: State, board: Board, score: Score) -> Size { 1 + state.count_above(board, score) }
