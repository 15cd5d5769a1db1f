// The venues file, and the keys in it.
import codec
import server/scenarios { checkpoint, send_sigterm, set_disk_fault, start, write_file }
import ../cabinet {
  Game, Listing, describe, key_of, scene_start, send, send_bytes, signed_by, table_of, try_send,
  venues_file,
}
import ../main { with_server }

with scenarios

fn restart_with_venues_file(text: Str) {
  send_sigterm()
  write_file("venues.txt", text)
  start([])
}

test "a venue that's taken out of the file gets no reply, but its scores stay" {
  with_server(() => {
    bob = Game { number: 1, initials: "BOB", score: 900, venue: 2 }
    expect send(bob).status == :entered

    restart_with_venues_file(venues_file([1]))
    expect try_send(bob) is none

    reply = send(Game { number: 1, score: 500 })
    expect reply.ranks() == "2027-Q1, 1 of 1 here, 2 of 2 worldwide"
    expect reply.standings.map(it => describe(it.world.ahead)) == "#1 BOB 900 +401"
    expect table_of(Listing { players: 0 }) == "2027-Q1, 2: #1 BOB 900 @2, #2 ANN 500 @1"
  })
}

test "once a venue's key is replaced, only the new one gets the standing of its saved play" {
  with_server(() => {
    game = Game { number: 1, score: 500 }
    expect send(game).status == :entered

    // Venue 1's new key is the one that a venue 3 would have.
    restart_with_venues_file("1 {codec.hex(key_of(3))}\n{venues_file([2])}")
    expect try_send(game) is none

    reply = game.read_reply(send_bytes(signed_by(3, game.message())), signer: 3)
    expect reply.status == :resent and reply.ranks() == "2027-Q1, 1 of 1 here, 1 of 1 worldwide"
  })
}

test "the server doesn't start if two venues have one key, in whatever case" {
  with_server(() => {
    send_sigterm()
    key = codec.hex(key_of(1))
    first_lines = "1 {key}\n# The pier\n{venues_file([2])}"
    write_file("venues.txt", "{first_lines}3 {key.upper_ascii()}\n")
    since = checkpoint()
    start([])
    expect since.exit_codes() == [2] and since.output().is_empty()
    expect since.log_lines() == ["error: venues.txt: line 4 has the same key as line 1"]

    last_digit = if key.ends_with("0") { "1" } else { "0" }
    write_file("venues.txt", "{first_lines}3 {key.upper_ascii().first_bytes(63)}{last_digit}\n")
    start([])
    expect send(Game { number: 1 }).status == :entered
    expect send_bytes(signed_by(1, Game { number: 1, venue: 3 }.message())).is_empty()
  })
}

test "no reply and no line of the log has a venue's key" {
  with_server(() => {
    since = checkpoint()
    game = Game { number: 1 }
    var replies = [
      game,
      game,
      Game { ..game, score: 5 },
      Game { number: 2, played_at: scene_start + 3_600 },
      Game { number: 2, initials: "" },
    ].map(it => send_bytes(it.datagram()))

    replies.push(send_bytes(signed_by(2, game.message())))
    set_disk_fault(:full)
    replies.push(send_bytes(Game { number: 2 }.datagram()))
    expect since.was_logged("can't save a play")

    shown = concat([replies.flat_map(it => it), since.log_lines().join("\n"), since.output()])
    for key in [key_of(1), key_of(2)] {
      expect not shown.contains(key) and not shown.contains(codec.hex(key))
    }
  })
}
