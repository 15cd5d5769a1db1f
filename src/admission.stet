// Decides which plays may be tried, hands those to the saver, and reports the saves that fail.
import error
import server/rate
import ./backlog { Backlog }
import ./play { Play, PlayId }
import ./saver { Saved }
import ./state { State, Verdict }

// Plays are kept for good, so this stops one broken or hacked cabinet from quickly filling the
// server. The burst is for a venue that's catching up after an outage.
const new_plays_per_venue = rate.Rate { name: "new plays", n: 10, per: 1s, burst: 10_000 }

// While the disk or memory is full, every cabinet keeps sending its play again.
const failure_reports = rate.Rate { name: "failure reports", n: 1, per: 1m }

// A play that's told to try later may still have been saved.
pub type Decision = judged(Verdict) | try_later

// Has the play saved if it's new and may be tried, and waits for that.
pub fn admit(id: PlayId, play: Play) -> Decision {
  // Nothing is handed over but this play, and only if it has a place in the backlog.
  claim before saver.hand_over(handed_id, handed) {
    handed_id == id and handed == play and Backlog.join(id, play, _) returned some(_)
  }

  // A play is only called new once the saver has entered it.
  claim if result == :judged(:new) { saver.hand_over returned :judged(:new) }

  // If a play with this number is saved already, that decides the verdict, and nothing is written.
  claim any Saved.state returned saved {
    if saved.plays.row(id) is not none {
      result == :judged(if saved.has_copy_of(id, play) { :resent } else { :number_taken })
        and saver.hand_over never called
        and rate.try_charge never called
    }
  }

  // Any verdict is one that was reached on this play, and it's only told to try later for these
  // three reasons.
  claim if result is :judged(verdict) {
    (last saver.hand_over returned :judged(reached) and reached == verdict)
      or any State.judge(_, judged_id, judged, _) returned found {
        judged_id == id and judged == play and found == verdict
      }
  }

  claim (result is :try_later)
    == (Backlog.join returned none
      or rate.try_charge returned none
      or saver.hand_over returned :failed(_))

  // Every failed save pauses the backlog, and nothing else does.
  claim (Backlog.note_failure called) == (saver.hand_over returned :failed(_))

  // A venue's limit is charged once for each play of its own that's entered, and for nothing else.
  // A charge that isn't committed has to be refunded, since its receipt can't be dropped.
  claim rate.commit.calls.size == if result == :judged(:new) { 1 } else { 0 }
  claim before rate.try_charge(limit, key, n) {
    identical(limit, new_plays_per_venue) and key == "{id.venue}" and n == 1
  }

  claim before rate.refund(limit, _) { identical(limit, new_plays_per_venue) }
  claim never uses rate.spend except [report_failure]

  // Apart from the library's own lines, this is the only way from a play to the log.
  claim never uses Log except [report_failure, rate.try_charge, rate.refund]

  // Only a new play needs the disk, so a resent one is answered even when that's full.
  verdict = Saved.state().judge(id, play, Clock.now())
  if verdict is not :new { return :judged(verdict) }

  _slot = Backlog.join(id, play, Clock.monotonic()) else return :try_later
  receipt = rate.try_charge(new_plays_per_venue, "{id.venue}", 1) else return :try_later
  decision: Decision = match saver.hand_over(id, play) {
    :judged(final_verdict) => :judged(final_verdict)
    :failed(failure) => {
      Backlog.note_failure(Clock.monotonic())
      report_failure(failure)
      :try_later
    }
  }

  if decision == :judged(:new) {
    rate.commit(take receipt)
  } else {
    rate.refund(new_plays_per_venue, take receipt)
  }

  decision
}

fn report_failure(failure: error.Error) {
  // All senders share one allowance for this line, however many datagrams they send.
  claim before Log.line(_) { rate.spend(failure_reports, "", 1) returned true } except [rate.spend]
  claim before rate.spend(limit, _, _) { identical(limit, failure_reports) }

  if rate.spend(failure_reports, "", 1) { Log.line("can't save a play: {failure}") }
}
