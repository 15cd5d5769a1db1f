// Each player's best play, which is all that a board of players holds.
import server/store
import ./board { Board, local_board, precedes }
import ./places { Plays }
import ./play { Initials, Play, PlayId }

// A player is one set of initials at one venue, and has a best on each of that venue's boards.
type Player = (Board, Initials)

fn player_of(id: PlayId, play: Play) -> Player { (local_board(id, play), play.initials) }

// An index can't leave out a play because of another, so the bests are copied to a table of their
// own, where they're ranked just as all plays are.
pub type Bests {
  pub readonly plays: Plays = store.Table(),
  ids: store.Table<Player, PlayId> = store.Table(),
}

pub Bests is store.Tables

pub fn Bests.new() -> Bests { Bests {} }

// The best of whoever made this play, in its season and under its rules.
pub fn Bests.of_player(self, id: PlayId, play: Play) -> (PlayId, Play)? {
  best_id = try @ids.get(player_of(id, play))
  (best_id, @plays.get(best_id) else panic("a player's best is in the table"))
}

// Makes this play its player's best, unless they have one that's as good.
pub fn Bests.offer(edit self, id: PlayId, play: Play) {
  if @of_player(id, play) is some((best_id, best)) {
    if not precedes(id, play, best_id, best) { return }
    @plays.remove(best_id)
  }

  @plays.insert(id, play)
  @ids.put(player_of(id, play), id)
}
