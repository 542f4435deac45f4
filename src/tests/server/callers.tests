// Runs the real server on a simulated network, disk and clock, and plays the team and the devices
// by speaking its protocol.
import gzip
import server/scenarios { write_bytes }
import /share/checksums
import /share/files
import /share/images { Image }
import /share/maps
import /share/patches
import /share/samples { Sample }
import /src/main as server
import ../helpers { sum, token }

pub fn with_server(scene: fn()) {
  scenarios.run(server.main, settings: ["--listen", "127.0.0.1:8090", "TOKENS=team:{token}"], scene)
}

// Sends bytes on the named connection, and returns the reply without its line ending.
pub fn send(connection: Str, request: [u8], max_wait: Duration = 10s) -> Text {
  write_bytes(connection, request, max_wait).bytes().utf8_lossy().trim_end()
}

// ## The team

pub const bare_map = "base 0\n"

// A map with a one-byte field at each of these offsets.
pub fn jumps(from: Size, to: Size) -> Text {
  var map = Text(bare_map)
  for at in from..to { map.add("rel8 {at}\n") }
  map
}

pub fn publish_line(image: [u8], map: [u8] = bare_map, with_token: Str = token) -> Text {
  "PUBLISH {with_token} {sum(image)} {image.size} {sum(map)} {map.size}\n"
}

pub fn publish(connection: Str, image: [u8], map: [u8] = bare_map) -> Text {
  reply = send(connection, publish_line(image, map))
  if reply == "READY" { send(connection, concat([image, map])) } else { reply }
}

pub fn publish_samples(in_order: [Sample]) {
  for sample in in_order {
    expect publish("team", sample.image, sample.map) == "PUBLISHED {sum(sample.image)}"
  }
}

pub fn publish_version(version: samples.Version) -> Image {
  sample = samples.make(20, version)
  publish_samples([sample])
  maps.parse(sample.image, sample.map).image
}

// ## Offers and downloads

// The checksum of an image that was never published.
pub const unknown = "0000000000000000000000000000000000000000000000000000000000000000"

pub fn whole_offer(image: [u8]) -> Text { "DOWNLOAD image {sum(image)} {image.size} {sum(image)}" }

pub fn is_plain(offer: Str, kind: Str) -> Bool {
  offer.starts_with("DOWNLOAD {kind} ") and offer.words().count() == 5
}

// Asks as a device that has this image and its field table.
pub fn ask(connection: Str, image: Image) -> Text {
  send(connection, Caller { image: image.bytes, table: image.field_table() }.request())
}

// Returns none if the server refuses.
pub fn fetch_block(connection: Str, kind: Str, file: Str, index: u32) -> List<u8>? {
  reply = write_bytes(connection, "BLOCK {kind} {file} {index}\n", 10s).bytes()
  if not reply.starts_with("BLOCK ") { return none }
  (header, some(block)) = reply.cut('\n') else panic("no block")
  check = files.block_check(checksums.parse(file) else panic("no checksum"), index, block)
  expect header == "BLOCK {block.size} {check.hex(8)}"
  copy block
}

// A file as it was `sent`, and as it is once it's unpacked.
pub data Download { kind: Text, sent: List<u8>, plain: List<u8> }

// Fetches all the blocks of what a reply offers. Returns none if that or any block is refused.
fn download(connection: Str, offer: Str) -> Download? {
  ["DOWNLOAD", kind, file, digits, _, ..] = offer.words().list() else return none
  size = digits.to_int() else panic("no size")
  var sent = List<u8>()
  for index in 0..size.ceil_div(16_384) {
    sent.append(try fetch_block(connection, kind, file, u32(index)))
  }

  expect sent.size == size and sum(sent) == file
  plain = if is_plain(offer, kind) { copy sent } else { gzip.decompress(sent, 1 << 20) }
  Download { kind, sent, plain }
}

// Returns the bytes of a download that mustn't be refused, as they were sent.
pub fn fetch(connection: Str, offer: Str) -> List<u8> {
  download(connection, offer)?.sent else panic("refused: {offer}")
}

// Fetches what a reply offers, which has to be `plain` packed, and returns the size that was sent.
pub fn fetch_packed(connection: Str, offer: Str, kind: Str, plain: [u8], latest: [u8]) -> Size {
  packed = fetch(connection, offer)
  expect offer == "DOWNLOAD {kind} {sum(packed)} {packed.size} {sum(latest)} gzip {plain.size}"
  expect gzip.decompress(packed, max_output: plain.size) == plain
  packed.size
}

// Fetches what a reply offers, which has to be a patch, and applies it.
pub fn patched(connection: Str, image: Image, offer: Str) -> Image? {
  expect offer.starts_with("DOWNLOAD patch ")
  patches.apply(image, fetch(connection, offer))
}

// ## A device

// Without an `image`, it has one that the server doesn't know.
pub data Caller { image: List<u8>? = none, table: List<u8>? = none, says_gzip: Bool = false }

fn Caller.request(self) -> Text {
  image = @image.map(contents => sum(contents)) else unknown
  table = @table.map(contents => sum(contents)) else ""
  "OFFER {image} {table} {if @says_gzip { "gzip" } else { "" }}\n"
}

// What one update fetched before it ended.
pub data Run { downloads: List<Download> = [], was_refused: Bool = false }

// Takes the server's offer as a device does, and after a field table the next one too.
pub fn Caller.update(self, connection: Str) -> Run {
  var run = Run {}, caller = copy self
  for _ in 0..2 {
    offer = send(connection, caller.request())
    if offer == "CURRENT" { break }
    file = download(connection, offer) else return Run { ..run, was_refused: true }
    run.downloads.push(file)
    if file.kind != "fields" { break }
    caller.table = file.plain
  }

  run
}
