// Each player's best play, which is all that a board of players holds.
import server/store
import ./board { Board, comes_first, have_one_player, local_board, precedes }
import ./places { Plays }
import ./play { Initials, Play, PlayId }

// A player is one set of initials at one venue, and has a best on each of that venue's boards.
type Player = (Board, Initials)

fn player_of(id: PlayId, play: Play) -> Player { (local_board(id, play), play.initials) }

// An index can't leave out a play because of another, so the bests are copied to a table of their
// own, where they're ranked just as all plays are.
pub type Bests {
  pub readonly plays: Plays = store.Table(),
  ids: store.Table<Player, PlayId> = store.Table(),
}

pub Bests is store.Tables

pub fn Bests.new() -> Bests { Bests {} }

// The best of whoever made this play, in its season and under its rules.
pub fn Bests.of_player(self, id: PlayId, play: Play) -> (PlayId, Play)? {
  claim if @covers(id, play) { result is not none }
  claim if @has_one_each() and result is some((best_id, best)) {
    @plays.row(best_id) == best and have_one_player(id, play, best_id, best)
  }

  best_id = try @ids.get(player_of(id, play))
  (best_id, @plays.get(best_id) else panic("a player's best is in the table"))
}

// Makes this play its player's best, unless they have one that's as good.
pub fn Bests.offer(edit self, id: PlayId, play: Play) {
  claim if (old self).has_one_each() { @has_one_each() and @covers(id, play) }

  // Nobody's best is lost or gets worse, and no other play becomes one.
  claim if (old self).has_one_each() {
    every other_id: PlayId {
      every other: Play {
        if (old self).covers(other_id, other) { @covers(other_id, other) }
      }
    }
  }

  claim every best_id: PlayId {
    if @plays.row(best_id) is some(best) {
      (best_id == id and best == play) or (old @plays).row(best_id) == best
    }
  }

  if @of_player(id, play) is some((best_id, best)) {
    if not precedes(id, play, best_id, best) { return }
    @plays.remove(best_id)
  }

  @plays.insert(id, play)
  @ids.put(player_of(id, play), id)
}

// ## What the bests have to be

// Each player who has a best has just one, which `ids` leads to.
pub spec fn Bests.has_one_each(self) -> Bool {
  all_are_listed = every id: PlayId {
    if @plays.row(id) is some(play) { @ids.row(player_of(id, play)) == id }
  }

  all_are_listed and every player: Player {
    if @ids.row(player) is some(id) {
      @plays.row(id) is some(play) and player_of(id, play) == player
    }
  }
}

// Whoever made this play has a best that's at least as good.
pub spec fn Bests.covers(self, id: PlayId, play: Play) -> Bool {
  @ids.row(player_of(id, play)) is some(best_id)
    and @plays.row(best_id) is some(best)
    and not comes_first(id, play, best_id, best)
}

pub spec fn Bests.are_among(self, plays: Plays) -> Bool {
  every id: PlayId {
    if @plays.row(id) is some(best) { plays.row(id) == best }
  }
}

pub spec fn Bests.are_right_for(self, plays: Plays) -> Bool {
  @has_one_each() and @are_among(plays) and every id: PlayId {
    if plays.row(id) is some(play) { @covers(id, play) }
  }
}

// A player's best is their first play in the board's order. This goes by the plays alone.
pub spec fn is_best(plays: Plays, id: PlayId) -> Bool {
  plays.row(id) is some(play) and every other_id: PlayId {
    if plays.row(other_id) is some(other) and have_one_player(id, play, other_id, other) {
      other_id == id or comes_first(id, play, other_id, other)
    }
  }
}

// The boards of players have every best, as it was saved, and nothing else.
pub proof fn only_bests_are_ranked(bests: Bests, plays: Plays, id: PlayId) {
  require bests.are_right_for(plays)
  claim bests.plays.row(id) == if is_best(plays, id) { plays.row(id) } else { none }
}
