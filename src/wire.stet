// The datagrams. README.md has their layouts.
import cursor
import ./board { Ranking }
import ./play { Initials, Play, PlayId, Rules, Score, UnixTime, Venue }
import ./standing { PersonalBest, Rival, Rivals, Standing, Standings }
import ./venues

const request_magic = "PLAY"
const reply_magic = "RANK"

table version_for(ranking: Ranking) -> u8 {
  :plays   => 1
  :players => 2
}

// A request is padded to be larger than any reply, so that the server is no use for flooding a
// forged address.
pub const request_size = 480
const padding_start = 50
const padding_end = request_size - venues.signature_size

// `play` is none if one of its fields is out of range.
pub data Request { id: PlayId, ranking: Ranking, play: Play? }

pub table Refusal | code: u8 {
  number_taken    | 2
  wrong_clock     | 3
  invalid         | 4
  try_later       | 5
}

pub type Answer = entered(Standings) | resent(Standings) | refused(Refusal)

// ## Requests

// These give README.md's layout by position.
pub spec fn is_request(bytes: [u8]) -> Bool {
  bytes.size == 480
    and bytes[..4] == "PLAY"
    and bytes[4] is 1 | 2
    and big_endian(bytes[5..9]) >= 1
    and every byte in bytes[50..448] { byte == 0 }
}

pub spec fn has_id(bytes: [u8], id: PlayId) -> Bool {
  bytes.size >= 21
    and id.venue == big_endian(bytes[5..9])
    and id.cabinet == big_endian(bytes[9..13])
    and id.number == big_endian(bytes[13..21])
}

pub spec fn has_ranking(bytes: [u8], ranking: Ranking) -> Bool {
  bytes.size >= 5 and (bytes[4], ranking) is (1, :plays) | (2, :players)
}

pub spec fn has_play(bytes: [u8], play: Play) -> Bool {
  bytes.size >= 50
    and play.played_at == big_endian(bytes[21..29])
    and play.rules.game == big_endian(bytes[29..33])
    and play.rules.difficulty == big_endian(bytes[33..37])
    and play.rules.continues == big_endian(bytes[37..39])
    and play.score == big_endian(bytes[39..47])
    and play.initials.bytes == bytes[47..50]
}

// Returns none if these bytes aren't a request at all. It doesn't check their signature.
pub fn decode_request(bytes: [u8]) -> Request? {
  // Every request is read, and nothing else is.
  claim never panics
  claim (result is not none) == is_request(bytes)

  // Each field is read whole, and a play is left out only if no valid one has these bytes.
  claim if result is some(request) {
    has_id(bytes, request.id) and has_ranking(bytes, request.ranking)
  }

  claim if result is some(request) {
    if request.play is some(play) {
      has_play(bytes, play)
    } else {
      every play: Play { not has_play(bytes, play) }
    }
  }

  if bytes.size != request_size { return none }
  if bytes[padding_start..padding_end].any(byte => byte != 0) { return none }
  var fields = cursor.new(bytes)
  read_request(edit fields) catch _ { panic("a request has room for every field") }
}

fn read_request(edit fields: cursor.Cursor) -> Request? {
  if fields.bytes(4) != request_magic { return none }
  version = fields.u8()
  ranking = try Ranking.all.first_where(it => version_for(it) == version)
  venue = try Venue.of(fields.be32())
  id = PlayId { venue, cabinet: fields.be32(), number: fields.be64() }
  Request { id, ranking, play: read_play(edit fields) }
}

fn read_play(edit fields: cursor.Cursor) -> Play? {
  played_at = try UnixTime.of(fields.be64())
  rules = Rules { game: fields.be32(), difficulty: fields.be32(), continues: fields.be16() }
  score = try Score.of(fields.be64())
  initials = try Initials.of(try fields.bytes(3).utf8())
  Play { rules, score, initials, played_at }
}

// ## Replies

// These give README.md's layout, up to the signature.
pub spec fn reply_bytes(request: Request, now: UnixTime, answer: Answer) -> [u8] {
  opaque
  "RANK".bytes
    + [if request.ranking is :plays { 1 } else { 2 }]
    + big_endian_bytes(request.id.venue, 4)
    + big_endian_bytes(request.id.cabinet, 4)
    + big_endian_bytes(Int(request.id.number), 8)
    + big_endian_bytes(now, 8)
    + answer_bytes(answer)
}

spec fn answer_bytes(answer: Answer) -> [u8] {
  match answer {
    :entered(standings) => [0] + standings_bytes(standings)
    :resent(standings) => [1] + standings_bytes(standings)
    :refused(:number_taken) => [2]
    :refused(:wrong_clock) => [3]
    :refused(:invalid) => [4]
    :refused(:try_later) => [5]
  }
}

spec fn standings_bytes(standings: Standings) -> [u8] {
  big_endian_bytes(standings.season.year, 2)
    + [u8(standings.season.quarter)]
    + best_bytes(standings.best)
    + standing_bytes(standings.local)
    + standing_bytes(standings.world)
}

spec fn best_bytes(shown: PersonalBest?) -> [u8] {
  best = shown else return []
  big_endian_bytes(best.score, 8) + [if best.is_this_play { 1 } else { 0 }]
}

spec fn standing_bytes(standing: Standing) -> [u8] {
  big_endian_bytes(standing.rank, 8)
    + big_endian_bytes(standing.board_size, 8)
    + big_endian_bytes(standing.milestone?.rank else 0, 8)
    + big_endian_bytes(standing.milestone?.points_needed else 0, 8)
    + rivals_bytes(standing.ahead)
    + rivals_bytes(standing.behind)
}

spec fn rivals_bytes(rivals: Rivals) -> [u8] { [u8(rivals.size)] + rivals.flat_map(rival_bytes) }

spec fn rival_bytes(rival: Rival) -> [u8] {
  rival.initials.bytes
    + big_endian_bytes(rival.score, 8)
    + big_endian_bytes(rival.rank, 8)
    + big_endian_bytes(Int(rival.points_to_pass), 8)
}

pub fn encode_reply(request: Request, now: UnixTime, answer: Answer) -> List<u8> {
  claim result == reply_bytes(request, now, answer)

  // Even when it's signed, a reply is smaller than a request.
  claim result.size + venues.signature_size < request_size

  var out = copy reply_magic.bytes
  out.push(version_for(request.ranking))
  out.put_be32(request.id.venue)
  out.put_be32(request.id.cabinet)
  out.put_be64(request.id.number)
  out.put_be64(u64(now))
  match answer {
    :entered(standings) => {
      out.push(0)
      put_standings(edit out, standings)
    }
    :resent(standings) => {
      out.push(1)
      put_standings(edit out, standings)
    }
    :refused(refusal) => out.push(refusal.code)
  }

  out
}

fn put_standings(edit out: List<u8>, standings: Standings) {
  claim out == old out + standings_bytes(standings)

  out.put_be16(u16(standings.season.year))
  out.push(u8(standings.season.quarter))
  if standings.best is some(best) {
    out.put_be64(u64(best.score))
    out.push(if best.is_this_play { 1 } else { 0 })
  }

  put_standing(edit out, standings.local)
  put_standing(edit out, standings.world)
}

fn put_standing(edit out: List<u8>, standing: Standing) {
  claim out == old out + standing_bytes(standing)

  out.put_be64(u64(standing.rank))
  out.put_be64(u64(standing.board_size))
  out.put_be64(u64(standing.milestone?.rank else 0))
  out.put_be64(u64(standing.milestone?.points_needed else 0))
  put_rivals(edit out, standing.ahead)
  put_rivals(edit out, standing.behind)
}

fn put_rivals(edit out: List<u8>, rivals: Rivals) {
  claim out == old out + rivals_bytes(rivals)
  claim out.size == old out.size + 1 + 27 * rivals.size

  out.push(u8(rivals.size))
  for at, rival in rivals {
    invariant out == old out + [u8(rivals.size)] + rivals[..at].flat_map(rival_bytes)

    out.extend(rival.initials)
    out.put_be64(u64(rival.score))
    out.put_be64(u64(rival.rank))
    out.put_be64(rival.points_to_pass)
  }
}
