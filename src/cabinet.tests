// A cabinet for scenes. It follows README.md's layouts, and shares no code with the server.
import codec
import cursor
import net
import sha256
import tasks
import server/scenarios { main_host, udp_connect_to, write_bytes }

pub const scene_start = 1_803_891_600  // 2027-03-01 09:00 UTC

// These are in the order of their codes.
pub type Status = entered | resent | number_taken | wrong_clock | invalid | try_later | listed

pub fn key_of(venue: u32) -> [u8; 32] { sha256.sha256("venue {venue}") }

pub fn venues_file(venues: [u32]) -> Text {
  venues.map(venue => "{venue} {codec.hex(key_of(venue))}\n").join("")
}

pub fn signed_by(venue: u32, message: [u8]) -> List<u8> {
  concat([message, sha256.hmac_bytes(key_of(venue), message)])
}

// Every request has one of these, and its reply repeats it.
data RequestId { venue: u32, cabinet: u32, number: u64 }

fn RequestId.bytes(self) -> List<u8> {
  concat([@venue.be_bytes(), @cabinet.be_bytes(), @number.be_bytes()])
}

// Checks that a reply is of this kind, is for this request and is signed with the key of venue
// `signer`. Returns the server's time, the status and the fields that follow.
fn open_reply(bytes: [u8], kind: [u8], id: RequestId, signer: u32) -> (u64, Status, cursor.Cursor) {
  message = bytes[..bytes.size - 32]
  expect bytes == signed_by(signer, message)

  var fields = cursor.new(message)
  expect fields.bytes(5) == kind and fields.bytes(16) == id.bytes()
  server_time = fields.be64()
  status = Status.all[fields.u8()]
  (server_time, status, fields)
}

// Returns the reply, which is empty if there wasn't one.
pub fn send_bytes(bytes: [u8], sender: Str = "cabinet", timeout: Duration = 30s) -> List<u8> {
  udp_connect_to(sender, 8090)
  write_bytes(sender, bytes, timeout).bytes()
}

// ## Plays

pub data Game {
  number: u64,
  score: u64 = 1_000,
  initials: Text = "ANN",
  venue: u32 = 1,
  cabinet: u32 = 1,
  played_at: u64 = scene_start,
  game: u32 = 7,
  difficulty: u32 = 2,
  continues: u16 = 0,
  version: u8 = 1,
}

pub data Rival { initials: Text, score: u64, rank: u64, points_to_pass: u64 }

pub data Standing {
  rank: u64,
  board_size: u64,
  milestone: (u64, u64),
  ahead: List<Rival>,
  behind: List<Rival>,
}

// `best` is the player's best score, and the byte that says whether it's this play's.
pub data Standings { season: Text, best: (u64, u8)?, local: Standing, world: Standing }
pub data Reply { server_time: u64, status: Status, standings: Standings? }

// Such as "2027-Q1, 1 of 2 here, 3 of 9 worldwide".
pub fn Reply.ranks(self) -> Text {
  Standings { season, local, world, .. } = @standings else return @status.name
  "{season}, {local.rank} of {local.board_size} here, {world.rank} of {world.board_size} worldwide"
}

// Such as "best 900 (1), 1 of 4, 2 of 5", with the byte that says whether it's this play's.
pub fn summary(standings: Standings) -> Text {
  (score, byte) = standings.best else panic("it isn't a player's standing")
  ranks = [standings.local, standings.world].map(it => "{it.rank} of {it.board_size}")
  "best {score} ({byte}), {ranks.join(", ")}"
}

pub fn describe(rivals: [Rival]) -> Text {
  rivals.map(it => "#{it.rank} {it.initials} {it.score} +{it.points_to_pass}").join(", ")
}

fn Game.id(self) -> RequestId {
  RequestId { venue: @venue, cabinet: @cabinet, number: @number }
}

pub fn Game.datagram(self) -> List<u8> { signed_by(@venue, @message()) }

pub fn Game.message(self) -> List<u8> {
  var out = concat(["PLAY", [@version], @id().bytes()])
  out.put_be64(@played_at)
  out.put_be32(@game)
  out.put_be32(@difficulty)
  out.put_be16(@continues)
  out.put_be64(@score)
  out.extend(@initials)
  out.grow_to(448, 0)
  out
}

pub fn Game.read_reply(self, bytes: [u8], signer: u32) -> Reply {
  var (server_time, status, fields) = open_reply(bytes, concat(["RANK", [@version]]), @id(), signer)
  standings = if status is :entered | :resent { some(@read_standings(edit fields)) } else { none }
  expect fields.is_at_end()
  Reply { server_time, status, standings }
}

fn Game.read_standings(self, edit fields: cursor.Cursor) -> Standings {
  season = "{fields.be16()}-Q{fields.u8()}"
  best = if @version == 2 { some((fields.be64(), fields.u8())) } else { none }
  Standings { season, best, local: read_standing(edit fields), world: read_standing(edit fields) }
}

fn read_standing(edit fields: cursor.Cursor) -> Standing {
  Standing {
    rank: fields.be64(),
    board_size: fields.be64(),
    milestone: (fields.be64(), fields.be64()),
    ahead: read_rivals(edit fields),
    behind: read_rivals(edit fields),
  }
}

fn read_rivals(edit fields: cursor.Cursor) -> List<Rival> {
  var rivals = List<Rival>()
  for _ in 0..fields.u8() {
    rivals.push(Rival {
      initials: fields.bytes(3).utf8_lossy(),
      score: fields.be64(),
      rank: fields.be64(),
      points_to_pass: fields.be64(),
    })
  }

  rivals
}

pub fn try_send(game: Game, sender: Str = "cabinet", timeout: Duration = 30s) -> Reply? {
  bytes = send_bytes(game.datagram(), sender, timeout)
  if bytes.is_empty() { return none }
  game.read_reply(bytes, signer: game.venue) catch _ { panic("the reply is cut short") }
}

pub fn send(game: Game, sender: Str = "cabinet") -> Reply {
  try_send(game, sender) else panic("there was no reply")
}

pub fn standings_for(game: Game, status: Status) -> Standings {
  reply = send(game)
  expect reply.status == status
  reply.standings else panic("it was refused")
}

// ## Many cabinets at once

// A scene has only 1,000 named senders, and each of their requests takes 100 ms.
fn with_socket<T: Owned>(use: fn(net.Socket) -> T) -> T {
  main_host().run_function(() => {
    :ok(socket) = Udp.connect("127.0.0.1", 8090) else panic("there's no socket")
    use(socket)
  })
}

pub data FinalAnswer { status: Status, at: MonotonicTime }

// Sends each game once a second until its number gets a status other than 5. Returns the first such
// answer for each number.
pub fn keep_sending(games: [Game]) -> List<FinalAnswer> {
  datagrams = games.map(game => game.datagram())
  with_socket(socket => {
    var answers = Map<List<u8>, FinalAnswer>()
    loop {
      unanswered = datagrams.filter(it => not answers.has(it[5..21]))
      if unanswered.is_empty() { return answers.values() }
      next_round = Clock.monotonic() + 1s

      // If they all arrived in one instant, the socket would drop some before the server could run.
      for batch in unanswered.chunks(20) {
        for datagram in batch { expect Udp.write(socket, datagram) is :sent }

        collect_answers(edit answers, socket, until: Clock.monotonic() + 1ms)
      }

      collect_answers(edit answers, socket, until: next_round)
    }
  })
}

fn collect_answers(
  edit answers: Map<List<u8>, FinalAnswer>,
  socket: net.Socket,
  until: MonotonicTime,
) {
  loop {
    var reply = List<u8>()
    :ok(_, _) = tasks.limit_waits(
      until - Clock.monotonic(),
      () => Udp.receive(socket, edit reply, 480),
    ) else return
    status = Status.all[reply[29]]
    if status != :try_later and not answers.has(reply[5..21]) {
      answers[copy reply[5..21]] = FinalAnswer { status, at: Clock.monotonic() }
    }
  }
}

// ## Tables

// Unless it says otherwise, this asks for the top of the world's players this season.
pub data Listing {
  venue: u32 = 1,
  cabinet: u32 = 1,
  number: u64 = 0,
  year: u16 = 0,
  quarter: u8 = 0,
  game: u32 = 7,
  difficulty: u32 = 2,
  continues: u16 = 0,
  world: u8 = 1,
  players: u8 = 1,
  position: u64 = 1,
  rows: u8 = 0,
}

pub fn world_plays(position: u64, rows: u8) -> Listing { Listing { players: 0, position, rows } }

pub data Row { initials: Text, score: u64, rank: u64, venue: u32, played_at: u64 }
pub data Page { season: Text, board_size: u64, rows: List<Row> }
pub data TableReply { server_time: u64, status: Status, page: Page? }

fn Listing.id(self) -> RequestId {
  RequestId { venue: @venue, cabinet: @cabinet, number: @number }
}

pub fn Listing.datagram(self) -> List<u8> { signed_by(@venue, @message()) }

pub fn Listing.message(self) -> List<u8> {
  var out = concat(["LIST\x01", @id().bytes(), @year.be_bytes(), [@quarter]])
  out.put_be32(@game)
  out.put_be32(@difficulty)
  out.put_be16(@continues)
  out.extend([@world, @players])
  out.put_be64(@position)
  out.push(@rows)
  out.grow_to(448, 0)
  out
}

fn Listing.read_reply(self, bytes: [u8]) -> TableReply {
  var (server_time, status, fields) = open_reply(bytes, "ROWS\x01", @id(), signer: @venue)
  page = if status is :listed { some(read_page(edit fields)) } else { none }
  expect fields.is_at_end()
  TableReply { server_time, status, page }
}

fn read_page(edit fields: cursor.Cursor) -> Page {
  var page = Page { season: "{fields.be16()}-Q{fields.u8()}", board_size: fields.be64(), rows: [] }
  for _ in 0..fields.u8() {
    page.rows.push(Row {
      initials: fields.bytes(3).utf8_lossy(),
      score: fields.be64(),
      rank: fields.be64(),
      venue: fields.be32(),
      played_at: fields.be64(),
    })
  }

  page
}

pub fn try_list(listing: Listing, sender: Str = "cabinet", timeout: Duration = 30s) -> TableReply? {
  bytes = send_bytes(listing.datagram(), sender, timeout)
  if bytes.is_empty() { return none }
  listing.read_reply(bytes) catch _ { panic("the reply is cut short") }
}

pub fn list(listing: Listing, sender: Str = "cabinet") -> Page {
  try_list(listing, sender)?.page else panic("there was no page")
}

// The season, the board's size, and each row's rank, initials, score and venue.
pub fn table_of(listing: Listing) -> Text {
  page = list(listing)
  rows = page.rows.map(it => " #{it.rank} {it.initials} {it.score} @{it.venue}")
  "{page.season}, {page.board_size}:{rows.join(",")}"
}
