// Works out where a play stands on its boards.
import ./bests { is_best }
import ./board {
  Board, Ranking, Season, are_comparable, have_one_player, local_board, season_of, world_board,
}
import ./places {
  Plays, board_size, count_above, plays_above, plays_from, plays_on, store_counts_right,
  store_repeats_none, top_score,
}
import ./play { Initials, Play, PlayId, Score, Venue }
import ./state { State }

const rivals_each_side = 3

pub data Rival { initials: Initials, score: Score, rank: Size, points_to_pass: u64 }
pub type Rivals = List<Rival> where it.size <= rivals_each_side

// A rank to aim for, and the fewest extra points that would have reached it.
pub data Milestone { rank: Size, points_needed: Score }

pub data Standing {
  rank: Size,
  board_size: Size,
  milestone: Milestone?,  // none in first place
  ahead: Rivals,          // those with a higher score, nearest first
  behind: Rivals,         // those with the same score or a lower one, nearest first
}

pub data PersonalBest { score: Score, is_this_play: Bool }

pub data Standings {
  season: Season,
  best: PersonalBest? = none,  // what's ranked, if these are on the boards of players
  local: Standing,
  world: Standing,
}

// ## What a standing has to say
// A play's field is the plays that it competes with, and itself. These go by the saved plays alone,
// and know nothing of boards or the index.

spec fn world_field(plays: Plays, mine: Play) -> [(PlayId, Play)] {
  plays.entries().filter(((_, other)) => are_comparable(mine, other))
}

spec fn local_field(plays: Plays, venue: Venue, mine: Play) -> [(PlayId, Play)] {
  plays.entries().filter(((id, other)) => are_comparable(mine, other) and id.venue == venue)
}

// A rank is exactly one more than the number of higher scores.
pub spec fn rank_in(field: [(PlayId, Play)], score: Int) -> Int {
  1 + field.count(((_, other)) => other.score > score)
}

spec fn are_ranked_in(rivals: [Rival], field: [(PlayId, Play)]) -> Bool {
  every rival in rivals { rival.rank == rank_in(field, rival.score) }
}

spec fn Milestone.is_just_reached(self, field: [(PlayId, Play)], score: Score) -> Bool {
  rank_in(field, score + @points_needed) <= @rank
    and rank_in(field, score + @points_needed - 1) > @rank
}

spec fn Standing.is_ranked_in(self, field: [(PlayId, Play)], score: Score) -> Bool {
  opaque
  @rank == rank_in(field, score)
    and @board_size == field.size
    and are_ranked_in(@ahead, field)
    and are_ranked_in(@behind, field)
    and if @milestone is some(goal) {
      goal.rank < @rank and goal.is_just_reached(field, score)
    } else {
      @rank == 1
    }
}

spec fn Rival.shows(self, other: Play, my_score: Score) -> Bool {
  @initials == other.initials
    and @score == other.score
    and @points_to_pass == max(other.score + 1 - my_score, 0)
}

// Each is a play with a higher score. One is only left out for three that are at least as near.
spec fn are_nearest_ahead(rivals: [Rival], field: [(PlayId, Play)], score: Score) -> Bool {
  are_real = every rival in rivals {
    rival.score > score and any (_, other) in field { rival.shows(other, score) }
  }

  are_real and every (_, other) in field {
    if other.score > score and not rivals.any(rival => rival.shows(other, score)) {
      rivals.size == 3 and every rival in rivals { rival.score <= other.score }
    }
  }
}

// Each is another play with no higher a score, and none that's left out is nearer.
spec fn are_nearest_behind(
  rivals: [Rival],
  field: [(PlayId, Play)],
  mine: PlayId,
  score: Score,
) -> Bool {
  are_real = every rival in rivals {
    rival.score <= score and any (id, other) in field { id != mine and rival.shows(other, score) }
  }

  are_real and every (id, other) in field {
    if id != mine and other.score <= score and not rivals.any(rival => rival.shows(other, score)) {
      every rival in rivals { rival.score >= other.score }
    }
  }
}

// A play with no higher a score is only left out if three are shown.
spec fn are_enough_behind(
  rivals: [Rival],
  field: [(PlayId, Play)],
  mine: PlayId,
  score: Score,
) -> Bool {
  rivals.size == 3 or every (id, other) in field {
    if id != mine and other.score <= score { rivals.any(rival => rival.shows(other, score)) }
  }
}

spec fn are_nearest_first(rivals: [Rival], score: Score) -> Bool {
  every j in 0..rivals.size {
    every i in 0..j {
      (rivals[i].score - score).abs() <= (rivals[j].score - score).abs()
    }
  }
}

spec fn Standing.has_rivals_in(self, field: [(PlayId, Play)], id: PlayId, score: Score) -> Bool {
  opaque
  are_nearest_ahead(@ahead, field, score)
    and are_nearest_behind(@behind, field, id, score)
    and are_nearest_first(@ahead, score)
    and are_nearest_first(@behind, score)
}

proof fn boards_hold_the_fields(plays: Plays, id: PlayId, play: Play) {
  claim identical(plays_on(plays, local_board(id, play)), local_field(plays, id.venue, play))
  claim identical(plays_on(plays, world_board(play)), world_field(plays, play))
}

// ## Ranks

pub fn standings_among(state: State, ranking: Ranking, id: PlayId) -> Standings {
  claim if ranking is :plays {
    any standings_of(plays, ranked) returned standings {
      identical(plays, state.plays) and ranked == id and identical(result, standings)
    }
  } else {
    any player_standings_of(given, ranked) returned standings {
      identical(given, state) and ranked == id and identical(result, standings)
    }
  }

  match ranking {
    :plays => standings_of(state.plays, id)
    :players => player_standings_of(state, id)
  }
}

// The play has to have been entered. It's read from the state, since a resent copy may have another
// time.
fn standings_of(plays: Plays, id: PlayId) -> Standings {
  claim result.best is none

  // The season is the saved play's.
  claim plays.row(id) is some(saved) and result.season == season_of(saved.played_at)

  // The saved play is ranked among all the plays that are comparable with it, and no others.
  claim if store_counts_right(plays) and plays.row(id) is some(saved) {
    result.local.is_ranked_in(local_field(plays, id.venue, saved), saved.score)
      and result.world.is_ranked_in(world_field(plays, saved), saved.score)
  }

  // Its rivals are the nearest of those plays.
  claim if plays.row(id) is some(saved) {
    result.local.has_rivals_in(local_field(plays, id.venue, saved), id, saved.score)
      and result.world.has_rivals_in(world_field(plays, saved), id, saved.score)
  }

  claim if store_repeats_none(plays) and plays.row(id) is some(saved) {
    are_enough_behind(result.local.behind, local_field(plays, id.venue, saved), id, saved.score)
      and are_enough_behind(result.world.behind, world_field(plays, saved), id, saved.score)
  }

  play = plays.get(id) else panic("the play has been entered")
  proof boards_hold_the_fields(plays, id, play)
  Standings {
    season: season_of(play.played_at),
    local: standing_on(plays, local_board(id, play), id, play.score),
    world: standing_on(plays, world_board(play), id, play.score),
  }
}

// The standings of the best of whoever made this play, which has to have been entered.
fn player_standings_of(state: State, id: PlayId) -> Standings {
  // What's ranked is this player's best, among the bests alone, and that's the score that's shown.
  claim if state.bests.are_right_for(state.plays) {
    any standings_of(among, best_id) returned ranked {
      identical(among, state.bests.plays)
        and is_best(state.plays, best_id)
        and state.plays.row(id) is some(play)
        and state.plays.row(best_id) is some(best)
        and have_one_player(id, play, best_id, best)
        and identical(result, Standings {
          ..ranked,
          best: PersonalBest { score: best.score, is_this_play: best_id == id },
        })
    }
  }

  play = state.plays.get(id) else panic("the play has been entered")
  (best_id, best) = state.bests.of_player(id, play) else panic("every player has a best")
  prove if state.bests.are_right_for(state.plays) { is_best(state.plays, best_id) }

  Standings {
    ..standings_of(state.bests.plays, best_id),
    best: PersonalBest { score: best.score, is_this_play: best_id == id },
  }
}

fn standing_on(plays: Plays, board: Board, id: PlayId, score: Score) -> Standing {
  claim if store_counts_right(plays) { result.is_ranked_in(plays_on(plays, board), score) }
  claim result.has_rivals_in(plays_on(plays, board), id, score)
  claim if store_repeats_none(plays) {
    are_enough_behind(result.behind, plays_on(plays, board), id, score)
  }

  rank = rank_of(plays, board, score)
  Standing {
    rank,
    board_size: board_size(plays, board),
    milestone: next_milestone_rank(rank).map(goal => milestone_at(plays, board, score, goal)),
    ahead: rivals_ahead(plays, board, score),
    behind: rivals_behind(plays, board, id, score),
  }
}

pub fn rank_of(plays: Plays, board: Board, score: Score) -> Size {
  claim if store_counts_right(plays) { result == rank_in(plays_on(plays, board), score) }

  1 + count_above(plays, board, score)
}

// ## Rivals

fn rivals_ahead(plays: Plays, board: Board, score: Score) -> Rivals {
  claim are_nearest_ahead(result, plays_on(plays, board), score)
  claim are_nearest_first(result, score)
  claim if store_counts_right(plays) { are_ranked_in(result, plays_on(plays, board)) }

  plays_above(plays, board, score, rivals_each_side)
    .map(((_, other)) => rival_of(plays, board, score, other))
}

fn rivals_behind(plays: Plays, board: Board, id: PlayId, score: Score) -> Rivals {
  claim are_nearest_behind(result, plays_on(plays, board), id, score)
  claim if store_repeats_none(plays) {
    are_enough_behind(result, plays_on(plays, board), id, score)
  }

  claim are_nearest_first(result, score)
  claim if store_counts_right(plays) { are_ranked_in(result, plays_on(plays, board)) }

  // This takes one extra, since the play itself may be among them.
  found = plays_from(plays, board, score, rivals_each_side + 1)
  others = found.filter(((other_id, _)) => other_id != id)
  prove if store_repeats_none(plays) { found.all_distinct(row => row.0) }
  prove if found.all_distinct(row => row.0) { others.size >= found.size - 1 }
  nearest = others.first_items(rivals_each_side)
  prove every j in 0..others.size {
    every i in 0..j { others[i].1.score >= others[j].1.score }
  }

  prove every (other_id, other) in plays_on(plays, board) {
    if other_id != id and other.score <= score and not nearest.has((other_id, other)) {
      (every (_, near) in nearest { near.score >= other.score })
        and if store_repeats_none(plays) { nearest.size == 3 }
    }
  }

  nearest.map(((_, other)) => rival_of(plays, board, score, other))
}

fn rival_of(plays: Plays, board: Board, score: Score, other: Play) -> Rival {
  claim result.shows(other, score)
  claim if store_counts_right(plays) { result.rank == rank_in(plays_on(plays, board), other.score) }

  Rival {
    initials: other.initials,
    score: other.score,
    rank: rank_of(plays, board, other.score),
    points_to_pass: points_to_pass(score, other.score),
  }
}

fn points_to_pass(score: Score, rival: Score) -> u64 {
  // That many points are enough, and one fewer would only tie.
  claim score + result > rival
  claim result == 0 or score + result - 1 == rival

  if score > rival { 0 } else { u64(rival - score + 1) }
}

// ## Milestones

// The milestones are 1, 3, 10, 25, 50, 100, 250, 500, 1,000 and so on.
fn next_milestone_rank(rank: Size) -> Size? {
  // Everyone but the leaders has one. It's a better rank, and no further than 3 is from 10.
  claim (result is none) == (rank <= 1)
  claim if result is some(goal) { 1 <= goal < rank and 3 * rank <= 10 * goal }

  if rank <= 1 { return none }
  if rank <= 3 { return 1 }
  if rank <= 10 { return 3 }

  var power: Size = 10
  while power * 10 < rank { power *= 10 }

  if power * 5 < rank { power * 5 } else if power * 5 / 2 < rank { power * 5 / 2 } else { power }
}

// The store can count the scores above one, but can't find the score at a rank without walking to
// it. So this searches by halves, between a score that falls short and one that's enough.
fn milestone_at(plays: Plays, board: Board, score: Score, goal: Size) -> Milestone {
  require rank_of(plays, board, score) > goal

  // That many points reach the milestone, and one fewer doesn't.
  claim result.rank == goal
  claim rank_of(plays, board, score + result.points_needed) <= goal
  claim rank_of(plays, board, score + result.points_needed - 1) > goal
  claim if store_counts_right(plays) { result.is_just_reached(plays_on(plays, board), score) }

  var short = score, enough = top_score(plays, board) else panic("the play is on its board")
  if enough <= short or rank_of(plays, board, enough) > goal {
    panic("the top score reaches every milestone")
  }

  while enough - short > 1 {
    // The prover finds this by itself, but it's why the search ends on the exact score.
    invariant rank_of(plays, board, short) > goal and rank_of(plays, board, enough) <= goal

    middle = short + (enough - short) / 2
    if rank_of(plays, board, middle) <= goal { enough = middle } else { short = middle }
  }

  Milestone { rank: goal, points_needed: enough - score }
}
