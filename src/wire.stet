// The datagrams. README.md has their layouts.
import cursor
import ./board { Quarter, Ranking, Season }
import ./page { Page, Position, Query, Row, Rows, RowsWanted, Scope }
import ./play { Initials, Play, PlayId, Rules, Score, UnixTime, Venue }
import ./standing { PersonalBest, Rival, Rivals, Standing, Standings }
import ./venues

// A request is padded to be larger than any reply, so that the server is no use for flooding a
// forged address.
pub const request_size = 480
const play_end = 50
const query_end = 45
const padding_end = request_size - venues.signature_size

// The play or the query is none if one of its fields is out of range.
pub type Question = standing(Ranking, Play?) | page(Query?)

// A request for a page has an id too, though it names no play.
pub data Request { id: PlayId, question: Question }

pub type Refusal = number_taken | wrong_clock | invalid | try_later
pub type Answer = entered(Standings) | resent(Standings) | listed(Page) | refused(Refusal)

// ## The protocol's numbers
// The spec functions below write these out again, so that the proofs would catch a slip here.

const page_version: u8 = 1

table version_for(ranking: Ranking) -> u8 {
  :plays   => 1
  :players => 2
}

table scope_for(byte: u8) -> Scope? {
  0    => :local
  1    => :world
  else => none
}

table ranking_for(byte: u8) -> Ranking? {
  0    => :plays
  1    => :players
  else => none
}

table status_for(answer: Answer) -> u8 {
  :entered(_)             => 0
  :resent(_)              => 1
  :refused(:number_taken) => 2
  :refused(:wrong_clock)  => 3
  :refused(:invalid)      => 4
  :refused(:try_later)    => 5
  :listed(_)              => 6
}

// ## Requests

// These give README.md's layout by position.
pub spec fn is_request(bytes: [u8]) -> Bool {
  padding_start = if asks_for_page(bytes) { 45 } else { 50 }
  bytes.size == 480
    and (asks_for_page(bytes)
      or asks_for_standing(bytes, :plays)
      or asks_for_standing(bytes, :players))
    and big_endian(bytes[5..9]) >= 1
    and every byte in bytes[padding_start..448] { byte == 0 }
}

pub spec fn asks_for_standing(bytes: [u8], ranking: Ranking) -> Bool {
  bytes.size >= 5 and bytes[..4] == "PLAY" and (bytes[4], ranking) is (1, :plays) | (2, :players)
}

pub spec fn asks_for_page(bytes: [u8]) -> Bool {
  bytes.size >= 5 and bytes[..4] == "LIST" and bytes[4] == 1
}

pub spec fn has_id(bytes: [u8], id: PlayId) -> Bool {
  bytes.size >= 21
    and id.venue == big_endian(bytes[5..9])
    and id.cabinet == big_endian(bytes[9..13])
    and id.number == big_endian(bytes[13..21])
}

pub spec fn has_play(bytes: [u8], play: Play) -> Bool {
  bytes.size >= 50
    and play.played_at == big_endian(bytes[21..29])
    and play.rules.game == big_endian(bytes[29..33])
    and play.rules.difficulty == big_endian(bytes[33..37])
    and play.rules.continues == big_endian(bytes[37..39])
    and play.score == big_endian(bytes[39..47])
    and play.initials.bytes == bytes[47..50]
}

pub spec fn has_query(bytes: [u8], query: Query) -> Bool {
  bytes.size >= 45
    and (query.season?.year else 0) == big_endian(bytes[21..23])
    and (query.season?.quarter else 0) == bytes[23]
    and (if query.season is some(season) { 1970 <= season.year <= 9999 })
    and query.rules.game == big_endian(bytes[24..28])
    and query.rules.difficulty == big_endian(bytes[28..32])
    and query.rules.continues == big_endian(bytes[32..34])
    and (bytes[34], query.scope) is (0, :local) | (1, :world)
    and (bytes[35], query.ranking) is (0, :plays) | (1, :players)
    and query.first == big_endian(bytes[36..44])
    and query.rows_wanted == (if bytes[44] == 0 { 10 } else { bytes[44] })
}

// A play or a query is left out only if no valid one has these bytes.
pub spec fn has_question(bytes: [u8], question: Question) -> Bool {
  match question {
    :standing(ranking, some(play)) => asks_for_standing(bytes, ranking) and has_play(bytes, play)
    :standing(ranking, none) => asks_for_standing(bytes, ranking) and is_out_of_range(bytes)
    :page(some(query)) => asks_for_page(bytes) and has_query(bytes, query)
    :page(none) => asks_for_page(bytes) and is_out_of_range(bytes)
  }
}

pub spec fn is_out_of_range(bytes: [u8]) -> Bool {
  if asks_for_page(bytes) {
    every query: Query { not has_query(bytes, query) }
  } else {
    every play: Play { not has_play(bytes, play) }
  }
}

// Returns none if these bytes aren't a request at all. It doesn't check their signature.
pub fn decode_request(bytes: [u8]) -> Request? {
  // Every request is read, and nothing else is.
  claim never panics
  claim (result is not none) == is_request(bytes)

  // Each field is read whole.
  claim if result is some(request) { has_id(bytes, request.id) }
  claim if result is some(request) { has_question(bytes, request.question) }

  if bytes.size != request_size { return none }
  var fields = cursor.new(bytes)
  request = try (read_request(edit fields) catch _ { panic("a request has room for every field") })
  padding_start = if request.question is :page(_) { query_end } else { play_end }
  if bytes[padding_start..padding_end].any(byte => byte != 0) { return none }
  request
}

fn read_request(edit fields: cursor.Cursor) -> Request? {
  magic = fields.bytes(4)
  version = fields.u8()
  venue = try Venue.of(fields.be32())
  id = PlayId { venue, cabinet: fields.be32(), number: fields.be64() }
  if magic == "LIST" and version == page_version {
    return Request { id, question: :page(read_query(edit fields)) }
  }

  if magic != "PLAY" { return none }
  ranking = try Ranking.all.first_where(it => version_for(it) == version)
  Request { id, question: :standing(ranking, read_play(edit fields)) }
}

fn read_rules(edit fields: cursor.Cursor) -> Rules {
  Rules { game: fields.be32(), difficulty: fields.be32(), continues: fields.be16() }
}

fn read_play(edit fields: cursor.Cursor) -> Play? {
  played_at = try UnixTime.of(fields.be64())
  rules = read_rules(edit fields)
  score = try Score.of(fields.be64())
  initials = try Initials.of(try fields.bytes(3).utf8())
  Play { rules, score, initials, played_at }
}

fn read_query(edit fields: cursor.Cursor) -> Query? {
  (year, quarter) = (fields.be16(), fields.u8())
  Query {
    season: if year == 0 and quarter == 0 { none } else { some(try named_season(year, quarter)) },
    rules: read_rules(edit fields),
    scope: try scope_for(fields.u8()),
    ranking: try ranking_for(fields.u8()),
    first: try Position.of(fields.be64()),
    rows_wanted: try rows_wanted(fields.u8()),
  }
}

// Cabinets that take this byte for padding send 0, and expect ten rows.
fn rows_wanted(byte: u8) -> RowsWanted? {
  claim (result is none) == (byte > 20)

  if byte == 0 { 10 } else { RowsWanted.of(byte) }
}

fn named_season(year: u16, quarter: u8) -> Season? {
  if year is not 1970..=9999 { return none }
  Season { year, quarter: try Quarter.of(quarter) }
}

// ## Replies

// These give README.md's layout, up to the signature.
pub spec fn reply_bytes(request: Request, now: UnixTime, answer: Answer) -> [u8] {
  opaque
  header_bytes(request.question)
    + big_endian_bytes(request.id.venue, 4)
    + big_endian_bytes(request.id.cabinet, 4)
    + big_endian_bytes(Int(request.id.number), 8)
    + big_endian_bytes(now, 8)
    + answer_bytes(answer)
}

spec fn header_bytes(question: Question) -> [u8] {
  match question {
    :standing(:plays, _) => "RANK\x01".bytes
    :standing(:players, _) => "RANK\x02".bytes
    :page(_) => "ROWS\x01".bytes
  }
}

spec fn answer_bytes(answer: Answer) -> [u8] {
  match answer {
    :entered(standings) => [0] + standings_bytes(standings)
    :resent(standings) => [1] + standings_bytes(standings)
    :refused(:number_taken) => [2]
    :refused(:wrong_clock) => [3]
    :refused(:invalid) => [4]
    :refused(:try_later) => [5]
    :listed(shown) => [6] + page_bytes(shown)
  }
}

spec fn season_bytes(season: Season) -> [u8] {
  big_endian_bytes(season.year, 2) + [u8(season.quarter)]
}

spec fn standings_bytes(standings: Standings) -> [u8] {
  season_bytes(standings.season)
    + best_bytes(standings.best)
    + standing_bytes(standings.local)
    + standing_bytes(standings.world)
}

spec fn best_bytes(shown: PersonalBest?) -> [u8] {
  best = shown else return []
  big_endian_bytes(best.score, 8) + [if best.is_this_play { 1 } else { 0 }]
}

spec fn standing_bytes(standing: Standing) -> [u8] {
  big_endian_bytes(standing.rank, 8)
    + big_endian_bytes(standing.board_size, 8)
    + big_endian_bytes(standing.milestone?.rank else 0, 8)
    + big_endian_bytes(standing.milestone?.points_needed else 0, 8)
    + rivals_bytes(standing.ahead)
    + rivals_bytes(standing.behind)
}

spec fn rivals_bytes(rivals: Rivals) -> [u8] { [u8(rivals.size)] + rivals.flat_map(rival_bytes) }

spec fn rival_bytes(rival: Rival) -> [u8] {
  rival.initials.bytes
    + big_endian_bytes(rival.score, 8)
    + big_endian_bytes(rival.rank, 8)
    + big_endian_bytes(Int(rival.points_to_pass), 8)
}

spec fn page_bytes(shown: Page) -> [u8] {
  season_bytes(shown.season) + big_endian_bytes(shown.board_size, 8) + rows_bytes(shown.rows)
}

spec fn rows_bytes(rows: Rows) -> [u8] { [u8(rows.size)] + rows.flat_map(row_bytes) }

spec fn row_bytes(row: Row) -> [u8] {
  row.initials.bytes
    + big_endian_bytes(row.score, 8)
    + big_endian_bytes(row.rank, 8)
    + big_endian_bytes(row.venue, 4)
    + big_endian_bytes(row.played_at, 8)
}

pub fn encode_reply(request: Request, now: UnixTime, answer: Answer) -> List<u8> {
  claim result == reply_bytes(request, now, answer)

  // Even when it's signed, a reply is smaller than a request.
  claim result.size + venues.signature_size < request_size

  var out = match request.question {
    :standing(ranking, _) => concat(["RANK", [version_for(ranking)]])
    :page(_) => concat(["ROWS", [page_version]])
  }

  out.put_be32(request.id.venue)
  out.put_be32(request.id.cabinet)
  out.put_be64(request.id.number)
  out.put_be64(u64(now))
  out.push(status_for(answer))
  match answer {
    :entered(standings) | :resent(standings) => put_standings(edit out, standings)
    :listed(shown) => put_page(edit out, shown)
    :refused(_) => {}
  }

  out
}

fn put_season(edit out: List<u8>, season: Season) {
  out.put_be16(u16(season.year))
  out.push(u8(season.quarter))
}

fn put_standings(edit out: List<u8>, standings: Standings) {
  claim out == old out + standings_bytes(standings)

  put_season(edit out, standings.season)
  if standings.best is some(best) {
    out.put_be64(u64(best.score))
    out.push(if best.is_this_play { 1 } else { 0 })
  }

  put_standing(edit out, standings.local)
  put_standing(edit out, standings.world)
}

fn put_standing(edit out: List<u8>, standing: Standing) {
  claim out == old out + standing_bytes(standing)

  out.put_be64(u64(standing.rank))
  out.put_be64(u64(standing.board_size))
  out.put_be64(u64(standing.milestone?.rank else 0))
  out.put_be64(u64(standing.milestone?.points_needed else 0))
  put_rivals(edit out, standing.ahead)
  put_rivals(edit out, standing.behind)
}

fn put_rivals(edit out: List<u8>, rivals: Rivals) {
  claim out == old out + rivals_bytes(rivals)
  claim out.size == old out.size + 1 + 27 * rivals.size

  out.push(u8(rivals.size))
  for at, rival in rivals {
    invariant out == old out + [u8(rivals.size)] + rivals[..at].flat_map(rival_bytes)

    out.extend(rival.initials)
    out.put_be64(u64(rival.score))
    out.put_be64(u64(rival.rank))
    out.put_be64(rival.points_to_pass)
  }
}

fn put_page(edit out: List<u8>, shown: Page) {
  claim out == old out + page_bytes(shown)

  put_season(edit out, shown.season)
  out.put_be64(u64(shown.board_size))
  put_rows(edit out, shown.rows)
}

fn put_rows(edit out: List<u8>, rows: Rows) {
  claim out == old out + rows_bytes(rows)
  claim out.size == old out.size + 1 + 31 * rows.size

  out.push(u8(rows.size))
  for at, row in rows {
    invariant out == old out + [u8(rows.size)] + rows[..at].flat_map(row_bytes)

    out.extend(row.initials)
    out.put_be64(u64(row.score))
    out.put_be64(u64(row.rank))
    out.put_be32(row.venue)
    out.put_be64(u64(row.played_at))
  }
}
