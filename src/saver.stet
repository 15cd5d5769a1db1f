// Saves plays on a core of its own. A stalled disk can block the store's core with its lock held,
// so the core that answers requests sends plays here, and reads what's been published from here.
import error
import tasks
import server/mailbox
import server/rules
import server/saved_state { Database }
import ./play { Play, PlayId }
import ./state { State, Verdict, database }

// How long a play may wait for the store to take its change, as it must while the log is being
// rewritten. A change that's been taken waits for its sync, however long that is. A shutdown cuts
// neither wait short.
const max_wait_for_store = 5s

pub data Entry { id: PlayId, play: Play }
pub type Outcome = judged(Verdict) | failed(error.Error)

pub locked port Entries = mailbox.Mailbox<Entry, Outcome>

// The state that's on disk.
pub locked port Saved = Snapshot { state, publish }

pub type Snapshot { latest: Frozen<State> }

pub fn Snapshot.new() -> Snapshot {
  claim last Database<State>.state returned synced and identical(result.latest, synced)

  Snapshot { latest: database.state() }
}

fn Snapshot.state(self) -> Frozen<State> { @latest }

fn Snapshot.publish(edit self, take state: Frozen<State>) { @latest = state }

// Sends the play to the saver's core, and waits for the outcome. If that's a failure, the play may
// still have been saved.
pub fn hand_over(id: PlayId, play: Play) -> Outcome {
  claim before mailbox.call<Entry, Outcome>(_, entry, _) { entry == Entry { id, play } }
  claim (last mailbox.call<Entry, Outcome> returned outcome and identical(outcome, result))
    or (mailbox.call failed _ and result is :failed(_))

  // This has no time limit of its own. If it gave up on a stalled sync, its play would leave the
  // backlog while it was still waiting.
  tasks.uncanceled(forever, () => mailbox.call(Entries, Entry { id, play })) catch e { :failed(e) }
}

// Runs on the saver's core until `Entries` is closed.
pub fn run() {
  claim never uses Log except [Database.change]

  mailbox.serve_each(Entries, write_and_publish)
}

fn write_and_publish(take entry: Entry) -> Outcome {
  // Nothing is entered but this play.
  claim before State.enter(_, id, play, _) { id == entry.id and play == entry.play }

  // A play is only called new once the change that entered it is on disk.
  claim if result is :judged(:new) {
    State.enter returned :new and Database<State>.change<Verdict> returned :new
  }

  // Any verdict is one that was reached on this play, and there is one unless the change failed.
  claim if result is :judged(verdict) {
    any State.judge(_, id, play, _) returned reached {
      id == entry.id and play == entry.play and reached == verdict
    }
  }

  claim (result is :failed(_)) == (Database.change failed _)

  // What's published is what the store has synced, once the change has ended.
  claim Saved.publish called
  claim before Saved.publish(state) {
    last Database<State>.state returned synced and identical(state, synced)
  }

  claim before Database<State>.state(_) { Database.change returned _ or Database.change failed _ }

  outcome = Outcome.judged(write_to_store(entry)) catch e { :failed(e) }
  Saved.publish(database.state())
  outcome
}

// This judges the play again, since another with its number may have got here first.
fn write_to_store(entry: Entry) -> Verdict {
  tasks.uncanceled(max_wait_for_store, () => {
    database.change(rules.no_caller(), (state, tx) => state.enter(entry.id, entry.play, tx.now))
  })
}
