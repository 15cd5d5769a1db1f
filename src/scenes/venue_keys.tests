// The venues file, and the keys in it.
import codec
import server/scenarios { checkpoint, send_sigterm, set_disk_fault, start, write_file }
import ../cabinet { Game, key_of, scene_start, send, send_bytes, signed_by, venues_file }
import ../main { with_server }

with scenarios

test "the server doesn't start if two venues have one key, in whatever case" {
  with_server(() => {
    send_sigterm()
    key = codec.hex(key_of(1))
    first_lines = "1 {key}\n# The pier\n{venues_file([2])}"
    write_file("venues.txt", "{first_lines}3 {key.upper_ascii()}\n")
    since = checkpoint()
    start([])
    expect since.exit_codes() == [2] and since.output().is_empty()
    expect since.log_lines() == ["error: venues.txt: line 4 has the same key as line 1"]

    last_digit = if key.ends_with("0") { "1" } else { "0" }
    write_file("venues.txt", "{first_lines}3 {key.upper_ascii().first_bytes(63)}{last_digit}\n")
    start([])
    expect send(Game { number: 1 }).status == :entered
    expect send_bytes(signed_by(1, Game { number: 1, venue: 3 }.message())).is_empty()
  })
}

test "no reply and no line of the log has a venue's key" {
  with_server(() => {
    since = checkpoint()
    game = Game { number: 1 }
    var replies = [
      game,
      game,
      Game { ..game, score: 5 },
      Game { number: 2, played_at: scene_start + 3_600 },
      Game { number: 2, initials: "" },
    ].map(it => send_bytes(it.datagram()))

    replies.push(send_bytes(signed_by(2, game.message())))
    set_disk_fault(:full)
    replies.push(send_bytes(Game { number: 2 }.datagram()))
    expect since.was_logged("can't save a play")

    shown = concat([replies.flat_map(it => it), since.log_lines().join("\n"), since.output()])
    for key in [key_of(1), key_of(2)] {
      expect not shown.contains(key) and not shown.contains(codec.hex(key))
    }
  })
}
