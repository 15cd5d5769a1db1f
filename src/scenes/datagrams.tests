// Datagrams that get no reply.
import server/scenarios { stored_rows }
import ../cabinet { Game, Listing, send, send_bytes, signed_by }
import ../main { with_server }

with scenarios

test "a datagram that isn't a request gets no reply" {
  with_server(() => {
    message = Game { number: 1 }.message()
    expect send_bytes(signed_by(1, message[..message.size - 1])).is_empty()
    expect send_bytes(signed_by(1, message + [0])).is_empty()
    expect send_bytes(signed_by(1, message) + [0]).is_empty()
    expect send_bytes(signed_by(1, concat(["RANK", message[4..]]))).is_empty()
    expect send_bytes(signed_by(1, concat(["PLAY\x03", message[5..]]))).is_empty()
    expect send_bytes(Game { number: 1, venue: 0 }.datagram()).is_empty()
    expect send(Game { number: 1 }).status == :entered
  })
}

test "a signed request whose padding isn't all zeros gets no reply, and isn't entered" {
  with_server(() => {
    // The second would be told that it's invalid, if its padding were right.
    for game in [Game { number: 1 }, Game { number: 1, played_at: u64.max_value() }] {
      for (at, byte) in [(50, 1), (50, 5), (200, 7), (447, 128)] {
        var message = game.message()
        message[at] = u8(byte)
        expect send_bytes(signed_by(1, message)).is_empty()
      }
    }

    expect stored_rows("plays").is_empty()
    expect send(Game { number: 1 }).status == :entered
  })
}

test "a play that its venue didn't sign gets no reply, and isn't entered" {
  with_server(() => {
    game = Game { number: 1 }
    raised = concat([Game { ..game, score: 9_999 }.message(), game.datagram().last_items(32)])
    expect send_bytes(raised).is_empty()
    expect send_bytes(signed_by(2, game.message())).is_empty()
    expect send_bytes(Game { ..game, venue: 3 }.datagram()).is_empty()
    expect stored_rows("plays").is_empty()
  })
}

test "a table request gets no reply unless it's whole, padded with zeros and signed by its venue" {
  with_server(() => {
    message = Listing { position: each(0, 1), rows: each(0, 5, 21) }.message()
    expect send_bytes(signed_by(2, message)).is_empty()
    expect send_bytes(signed_by(1, message[..447])).is_empty()
    expect send_bytes(signed_by(1, concat(["LIST\x02", message[5..]]))).is_empty()
    for at in [45, 49, 50, 447] {
      expect send_bytes(signed_by(1, concat([message[..at], [1], message[at + 1..]]))).is_empty()
    }

    expect not send_bytes(signed_by(1, message)).is_empty()
  })
}
