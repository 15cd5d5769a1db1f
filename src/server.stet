// Receives datagrams, and answers each in a task of its own.
import net
import tasks
import server/rate
import server/saved_state
import ./admission { Decision, admit }
import ./backlog
import ./board { Ranking }
import ./page { Query, page_for }
import ./play { Play, PlayId, Venue, unix_time }
import ./saver { Saved }
import ./standing { standings_among }
import ./venues { Key, Venues }
import ./wire { Answer }

// Past this many, datagrams wait in the socket or are dropped, and their cabinets send them again.
// Plays that are waiting for the disk can never take them all.
const max_requests_at_once = backlog.max_waiting + 256

// A shutdown doesn't cancel a reply, so it has a limit.
const reply_time_limit = 1s

// A captured request can be replayed without the key, so each venue has this allowance for replies
// with any status but 0. Every venue is tracked, or those past `max_keys` would share their counts.
const reply_allowance = rate.Rate {
  name: "reply allowance",
  n: 100,
  per: 1s,
  burst: 10_000,
  max_keys: u32.max_value(),
}

data Datagram { sender: net.Peer, bytes: List<u8> }

// Runs until it's canceled or the socket fails.
pub fn serve(socket: net.Socket, venues: Venues) {
  // Apart from the library's own lines, this is the only way from a datagram to the log.
  claim never uses Log except [admit, rate.spend]

  // Whatever touches the disk, or the lock of a store that does, can block this whole core.
  claim never uses files
  claim never uses saved_state.Store

  tasks.workers<Datagram>(
    max_tasks: max_requests_at_once,
    limits: tasks.request_limits,
    () => next_datagram(socket),
    datagram => handle(socket, venues, datagram),
  )
}

fn next_datagram(socket: net.Socket) -> tasks.Next<Datagram> {
  var bytes = List<u8>()
  match Udp.receive(socket, edit bytes, wire.request_size) {
    :ok(_, sender) => :ok(Datagram { sender, bytes })
    :refused | :timed_out => :not_yet
    :closed | :canceled | :malformed => :done
  }
}

spec fn is_signed_request(bytes: [u8], venues: Venues) -> Bool {
  wire.is_request(bytes)
    and venues.listed_key(Venue(big_endian(bytes[5..9]))) is some(key)
    and bytes[448..] == key.signature_of(bytes[..448])
}

spec fn has_paid_for_reply(venue: Venue) -> Bool {
  rate.spend(reply_allowance, "{venue}", 1) returned true
}

fn handle(socket: net.Socket, venues: Venues, datagram: Datagram) {
  // Nothing is saved or sent unless the datagram is a request that its own venue signed.
  claim before answer_play(_, _, _) { is_signed_request(datagram.bytes, venues) }
  claim before Udp.reply(_, _, _) { is_signed_request(datagram.bytes, venues) }

  // Every such request is answered, unless its venue's allowance is spent. Any valid play or query
  // in it is passed on just as it was sent.
  claim if is_signed_request(datagram.bytes, venues) {
    Udp.reply called or pay_for_reply returned false
  }

  claim before answer_play(id, play, ranking) {
    wire.has_id(datagram.bytes, id)
      and wire.has_play(datagram.bytes, play)
      and wire.asks_for_standing(datagram.bytes, ranking)
  }

  claim before answer_query(venue, query) {
    wire.asks_for_page(datagram.bytes)
      and venue == big_endian(datagram.bytes[5..9])
      and wire.has_query(datagram.bytes, query)
  }

  // Asking for a page saves nothing, and spends nothing of the venue's limit on new plays.
  claim if wire.asks_for_page(datagram.bytes) { admit never called }

  claim before wire.encode_reply(answered, _, answer) {
    wire.has_id(datagram.bytes, answered.id)
      and wire.has_question(datagram.bytes, answered.question)
      and if answer is :refused(:invalid) {
        wire.is_out_of_range(datagram.bytes)
      } else if wire.asks_for_page(datagram.bytes) {
        last answer_query returned some(given) and identical(given, answer)
      } else {
        last answer_play returned some(given) and identical(given, answer)
      }
  }

  // A cabinet never gets more rows than it asked for, and gets no page if it asked for over 20.
  claim before wire.encode_reply(_, _, answer) {
    if answer is :listed(shown) {
      asked = datagram.bytes[44]
      asked <= 20 and shown.rows.size <= (if asked == 0 { 10 } else { asked })
    }
  }

  // Any reply but status 0 is paid for from its own venue's allowance.
  claim before wire.encode_reply(answered, _, answer) {
    answer is :entered(_) or has_paid_for_reply(answered.id.venue)
  }

  // Only a request that a venue signed spends from its allowance, and only once.
  claim pay_for_reply.calls.size <= 1
  claim before pay_for_reply(venue) {
    is_signed_request(datagram.bytes, venues) and venue == big_endian(datagram.bytes[5..9])
  }

  // The allowance isn't asked about a valid play until it has had its chance to be entered, and
  // not at all if it was.
  claim before pay_for_reply(_) {
    (last admit returned decision and decision != :judged(:new))
      or wire.asks_for_page(datagram.bytes)
      or wire.is_out_of_range(datagram.bytes)
  }

  // The sender gets that answer and its signature. So a key affects nothing else in a reply.
  claim before Udp.reply(_, peer, reply) {
    identical(peer, datagram.sender)
      and last wire.encode_reply(answered, _, _) returned message
      and venues.listed_key(answered.id.venue) is some(key)
      and reply == message + key.signature_of(message)
  }

  // A forged sender gets at most one reply, which is smaller than what the forger sent.
  claim Udp.reply.calls.size <= 1
  claim before Udp.reply(_, _, reply) { reply.size < datagram.bytes.size }

  request = wire.decode_request(datagram.bytes) else return
  key = venues.key_of(request.id.venue) else return
  if not key.has_signed(datagram.bytes) { return }

  answer: Answer = match request.question {
    :standing(ranking, some(play)) => answer_play(request.id, play, ranking) else return
    :page(some(query)) => answer_query(request.id.venue, query) else return
    :standing(_, none) | :page(none) => {
      if not pay_for_reply(request.id.venue) { return }
      :refused(:invalid)
    }
  }

  now = unix_time(Clock.now())
  signed_reply = key.sign(wire.encode_reply(request, now, answer))

  // A reply that can't be sent is like one that's lost: the cabinet asks again.
  _ = tasks.uncanceled(reply_time_limit, () => Udp.reply(socket, datagram.sender, signed_reply))
}

// Returns false if the venue's allowance is spent.
fn pay_for_reply(venue: Venue) -> Bool {
  claim result == has_paid_for_reply(venue)
  claim rate.spend.calls.size == 1

  rate.spend(reply_allowance, "{venue}", 1)
}

// Returns none if the query gets no reply.
fn answer_query(venue: Venue, query: Query) -> Answer? {
  // It pays before its page is worked out, since that takes most of the time.
  claim before page_for(_, _, _, _) { has_paid_for_reply(venue) }

  // The page is the one that this venue asked for, and is read from the saved state.
  claim if result is some(answer) {
    answer is :listed(shown) and any page_for(_, asker, asked, _) returned found {
      asker == venue and asked == query and identical(found, shown)
    }
  }

  claim before page_for(state, _, _, _) {
    last Saved.state returned saved and identical(state, saved.value)
  }

  if not pay_for_reply(venue) { return none }
  :listed(page_for(Saved.state(), venue, query, unix_time(Clock.now())))
}

spec fn reports(answer: Answer, decision: Decision) -> Bool {
  match answer {
    :entered(_) => decision == :judged(:new)
    :resent(_) => decision == :judged(:resent)
    :refused(:number_taken) => decision == :judged(:number_taken)
    :refused(:wrong_clock) => decision == :judged(:wrong_clock)
    :refused(:try_later) => decision == :try_later
    :refused(:invalid) | :listed(_) => false
  }
}

// Returns none if the play gets no reply.
fn answer_play(id: PlayId, play: Play, ranking: Ranking) -> Answer? {
  // The status is the decision on this play.
  claim admit.calls.size == 1
  claim any admit(given_id, given) returned decision {
    given_id == id and given == play and if result is some(answer) { reports(answer, decision) }
  }

  // The standings are this play's, on the boards that it asked for, and are read from the saved
  // state.
  claim if result is some(:entered(shown) | :resent(shown)) {
    any standings_among(_, among, ranked) returned standings {
      among == ranking and ranked == id and identical(standings, shown)
    }
  }

  claim before standings_among(state, _, _) {
    last Saved.state returned saved and identical(state, saved.value)
  }

  // A copy of a play pays before its standings are worked out, since they take most of the time.
  claim before standings_among(_, _, _) {
    admit returned :judged(:new) or has_paid_for_reply(id.venue)
  }

  decision = admit(id, play)
  if decision != :judged(:new) and not pay_for_reply(id.venue) { return none }
  match decision {
    :judged(:new) => :entered(standings_among(Saved.state(), ranking, id))
    :judged(:resent) => :resent(standings_among(Saved.state(), ranking, id))
    :judged(:number_taken) => :refused(:number_taken)
    :judged(:wrong_clock) => :refused(:wrong_clock)
    :try_later => :refused(:try_later)
  }
}
