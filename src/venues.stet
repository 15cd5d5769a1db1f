// Each venue's key, which signs its plays and the replies to them.
import codec
import sha256
import ./play { Venue }

pub const signature_size = 32

pub type Key { bytes: List<u8> } where bytes.size == 32

pub type Venues { keys: Map<Venue, Key> }
  // No venue holds another's key.
  claim every venue, key in @keys {
    every other, other_key in @keys { venue == other or key.bytes != other_key.bytes }
  }

// This doesn't quote the line, which may hold a key.
pub data BadLine { number: Int, problem: Problem }
pub type Problem = malformed | repeats_venue | has_key_of_line(Int)

pub BadLine is Shown {
  fn text(self) -> LogLine {
    match @problem {
      :malformed => "line {@number} isn't a venue's number and a key of 64 hex digits"
      :repeats_venue => "line {@number} repeats a venue"
      :has_key_of_line(first) => "line {@number} has the same key as line {first}"
    }
  }
}

// Each line has a venue's number and its key, and `#` begins a comment.
pub fn parse(text: Str) -> Venues {
  var keys = Map<Venue, Key>(), line_of_key = Map<List<u8>, Int>()
  for index, line in text.lines() {
    invariant every _, key in keys { line_of_key.has(key.bytes) }

    number = index + 1
    (entry, _) = line.cut('#')
    if entry.is_blank() { continue }
    (venue, key) = parse_entry(entry) else fail BadLine { number, problem: :malformed }
    if keys.has(venue) { fail BadLine { number, problem: :repeats_venue } }
    if line_of_key.get(key.bytes) is some(first) {
      fail BadLine { number, problem: :has_key_of_line(first) }
    }

    line_of_key[key.bytes] = number
    keys[venue] = key
  }

  Venues { keys }
}

fn parse_entry(entry: Str) -> (Venue, Key)? {
  [number, hex] = entry.words().list()[..] else return none
  venue = try Venue.of(try number.parse_digits(10))
  bytes = try codec.from_hex(hex)
  if bytes.size != 32 { return none }
  (venue, Key { bytes })
}

pub fn Venues.key_of(self, venue: Venue) -> Key? { @keys.get(venue) }

// Claims use this and not `key_of`, so that they don't share a slip in it.
pub spec fn Venues.listed_key(self, venue: Venue) -> Key? { @keys.get(venue) }

pub spec fn Key.signature_of(self, message: [u8]) -> [u8] { sha256.hmac_of(@bytes, message) }

// Returns the message, followed by its signature.
pub fn Key.sign(self, message: [u8]) -> List<u8> {
  claim result == message + @signature_of(message)
  claim result.size == message.size + signature_size

  concat([message, sha256.sign(@bytes, message).to_send()])
}

// Whether the datagram ends with this key's signature of all the rest.
pub fn Key.has_signed(self, datagram: [u8]) -> Bool {
  spec size = datagram.size - 32
  claim result == (size >= 0 and datagram[size..] == @signature_of(datagram[..size]))

  end = datagram.size - signature_size
  end >= 0 and sha256.verify(@bytes, datagram[..end], datagram[end..])
}
