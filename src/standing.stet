// Works out where a play stands on its boards.
import ./board { Board, Season, local_board, season_of, world_board }
import ./play { Initials, Play, PlayId, Score }
import ./state { State }

const rivals_each_side = 3

pub data Rival { initials: Initials, score: Score, rank: Size, points_to_pass: u64 }
pub type Rivals = List<Rival> where it.size <= rivals_each_side

pub data Standing {
  rank: Size,
  board_size: Size,
  ahead: Rivals,   // those with a higher score, nearest first
  behind: Rivals,  // those with the same score or a lower one, nearest first
}

pub data Standings { season: Season, local: Standing, world: Standing }

// The play has to have been entered. It's read from the state, since a resent copy may have another
// time.
pub fn standings_of(state: State, id: PlayId) -> Standings {
  play = state.plays.get(id) else panic("the play has been entered")
  Standings {
    season: season_of(play.played_at),
    local: standing_on(state, local_board(id, play), id, play.score),
    world: standing_on(state, world_board(play), id, play.score),
  }
}

fn standing_on(state: State, board: Board, id: PlayId, score: Score) -> Standing {
  ahead = state.plays_above(board, score, rivals_each_side)

  // This takes one extra, since the play itself may be among them.
  behind = state.plays_from(board, score, rivals_each_side + 1)
    .filter(((other_id, _)) => other_id != id)
    .map(((_, other)) => other)

  Standing {
    rank: rank_of(state, board, score),
    board_size: state.board_size(board),
    ahead: ahead.map(other => rival_of(state, board, score, other)),
    behind: behind.first_items(rivals_each_side).map(other => rival_of(state, board, score, other)),
  }
}

fn rank_of(state: State, board: Board, score: Score) -> Size { 1 + state.count_above(board, score) }

fn rival_of(state: State, board: Board, score: Score, other: Play) -> Rival {
  Rival {
    initials: other.initials,
    score: other.score,
    rank: rank_of(state, board, other.score),
    points_to_pass: points_to_pass(score, other.score),
  }
}

fn points_to_pass(score: Score, rival: Score) -> u64 {
  // That many points are enough, and one fewer would only tie.
  claim score + result > rival
  claim result == 0 or score + result - 1 == rival

  if score > rival { 0 } else { u64(rival - score + 1) }
}
