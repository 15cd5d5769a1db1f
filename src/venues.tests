fn hex_key() -> Text { "0f".repeat(32) }

test "a venues file may have comments and blank lines" {
  venues = parse("# Keys\n\n17 {hex_key()}  # Pier arcade\r\n4294967295\t{"1e".repeat(32)}")
  expect venues.keys.keys() == [17, 4_294_967_295]
  expect venues.key_of(17)?.bytes == List.filled(32, u8(15))
  expect venues.key_of(18) is none
}

test "a bad line is reported by its number" {
  key = hex_key()
  for line in ["2", "0 {key}", "-2 {key}", "4294967296 {key}", "2 0f", "2 {key}00", "2 {key} x"] {
    expect parse("1 {key}\n{line}") fails BadLine { number: 2, problem: :malformed }
  }

  expect parse("1 {"zz".repeat(32)}") fails BadLine { number: 1, problem: :malformed }
  expect parse("1 {key}\n\n1 {key}") fails BadLine { number: 3, problem: :repeats_venue }
}

test "keys that differ in any one bit are both accepted, and equal ones aren't" {
  var text = ""
  for bit in 0..256 {
    var bytes = List.filled(32, u8(0xaa))
    bytes[bit / 8] ^= u8(1 << (bit % 8))
    text.add("{bit + 1} {codec.hex(bytes)}\n")
  }

  expect parse(text).keys.size == 256
  expect parse("{text}300 aB{"Aa".repeat(31)}") fails BadLine {
    number: 257,
    problem: :has_key_of_line(1),
  }
}

test "a signature covers every byte" {
  key = Key { bytes: List.filled(32, u8(1)) }
  signed = key.sign("a message")
  expect key.has_signed(signed) and not key.has_signed([])
  for at in 0..signed.size {
    var changed = copy signed
    changed[at] ^= 1
    expect not key.has_signed(changed)
  }
}
