// These tests run the real server on a simulated network, disk and clock, and speak its protocol.
import random
import server/scenarios { count_writes_containing, power_loss, start, set_disk_fault, write_bytes }
import /share/checksums
import /share/files

with scenarios

const token = "0123456789abcdef0123"

fn with_server(scene: fn()) {
  scenarios.run(main, settings: ["--listen", "127.0.0.1:8090", "TOKENS=team:{token}"], scene)
}

// Sends bytes on the named connection, and returns the reply without its line ending.
fn send(connection: Str, request: [u8]) -> Text {
  write_bytes(connection, request, 10s).bytes().utf8_lossy().trim_end()
}

fn sum(contents: [u8]) -> Text { checksums.text(checksums.of(contents)) }

const bare_map = "base 0\n"

fn publish_line(image: [u8], map: [u8] = bare_map, with_token: Str = token) -> Text {
  "PUBLISH {with_token} {sum(image)} {image.size} {sum(map)} {map.size}\n"
}

fn publish(connection: Str, image: [u8], map: [u8] = bare_map) -> Text {
  reply = send(connection, publish_line(image, map))
  if reply == "READY" { send(connection, concat([image, map])) } else { reply }
}

fn noise(size: Size, seed: Int) -> List<u8> {
  var rng = random.new(seed)
  rng.bytes(size)
}

fn whole_offer(image: [u8]) -> Text { "DOWNLOAD image {sum(image)} {image.size} {sum(image)}" }

fn fetch_block(connection: Str, kind: Str, file: Str, index: u32) -> List<u8> {
  reply = write_bytes(connection, "BLOCK {kind} {file} {index}\n", 10s).bytes()
  (header, some(block)) = reply.cut('\n') else panic("no reply")
  check = files.block_check(checksums.parse(file) else panic("no checksum"), index, block)
  expect header == "BLOCK {block.size} {check.hex(8)}"
  copy block
}

// Fetches all the blocks of the download that a reply offers.
fn fetch(connection: Str, offer: Str) -> List<u8> {
  ["DOWNLOAD", kind, file, digits, _] = offer.words().list() else panic("not an offer: {offer}")
  size = digits.to_int() else panic("no size")
  var contents = List<u8>()
  for index in 0..size.ceil_div(16_384) {
    contents.append(fetch_block(connection, kind, file, u32(index)))
  }

  expect contents.size == size and sum(contents) == file
  contents
}

test "a caller whose image is unknown gets the whole of the latest one" {
  with_server(() => {
    image = noise(each(1, 16_384, 16_385, 40_000), 1)
    _ = publish("team", image)
    offer = send("device", "OFFER {sum("unknown")}\n")
    expect offer == whole_offer(image)
    expect fetch("device", offer) == image
    expect send("device", "OFFER {sum(image)}\n") == "CURRENT"
  })
}

test "a block's check is the CRC-32 of the file's checksum, its number and its bytes" {
  with_server(() => {
    _ = publish("team", "abc")
    expect send("device", "BLOCK image {sum("abc")} 0\n") == "BLOCK 3 e680ef91\nabc"
  })
}

test "nothing is offered or sent that wasn't published" {
  with_server(() => {
    expect send("early", "OFFER {sum("unknown")}\n") == "ERR empty"
    _ = publish("team", "abc")
    expect send("past the end", "BLOCK image {sum("abc")} 1\n") == "ERR missing"
    expect send("another file", "BLOCK image {sum("abd")} 0\n") == "ERR missing"
  })
}

// This runs many times, with a crash, a power loss or a failing disk at each write in turn.
test "whatever fails, an image is published whole or not at all, and a confirmed one is kept" {
  with_server(() => {
    (first, second) = (noise(100, 1), noise(17_000, 2))
    _ = publish("setup", first)
    reply = simulate(() => publish("team", second))
    power_loss()
    start([])

    served = fetch("device", send("device", "OFFER {sum("unknown")}\n"))
    expect served == second or (served == first and not reply.starts_with("PUBLISHED"))
  })
}

test "the team publishes an image" {
  with_server(() => {
    expect publish("team", "first image") == "PUBLISHED {sum("first image")}"
    expect count_writes_containing("first image") > 0
  })
}

test "a wrong token can't publish" {
  with_server(() => {
    reply =
      write_bytes("stranger", publish_line("forged", with_token: "guess") + "forged{bare_map}", 10s)
    expect reply.bytes() == "ERR denied\n" and reply.is_closed()
    expect count_writes_containing("forged") == 0
  })
}

test "an upload that doesn't match its checksum is refused" {
  with_server(() => {
    expect send("team", publish_line("first image")) == "READY"
    expect send("team", each("first imagfbase 0\n", "first imagebase 1\n")) == "ERR damaged"
    expect count_writes_containing("first imag") == 0
  })
}

test "a map with a mistake publishes nothing" {
  with_server(() => {
    expect publish("team", "first image", "base 0\nabs32 8\n") == "ERR map 2 outside"
    expect send("device", "OFFER {sum("unknown")}\n") == "ERR empty"
  })
}

test "a caller can fetch a field table, but not a map" {
  with_server(() => {
    map = "base 0\nfunction secret_plan 0 11\nabs32 4\n"
    _ = publish("team", "first image", map)
    table: List<u8> = [0, 4 * 8 + 1]
    expect fetch_block("device", "fields", sum(table), 0) == table
    expect send("device", "BLOCK map {sum(map)} 0\n") == "ERR missing"
  })
}

test "an image that can't be saved isn't confirmed" {
  with_server(() => {
    set_disk_fault(:full)
    expect publish("team", "first image") == "ERR down"
  })
}

test "a line that isn't a request closes the connection" {
  with_server(() => {
    line = each(
      "HELLO",
      "",
      "OFFER 1234",
      "BLOCK image {sum("")} -1",
      "BLOCK image {sum("")} 4294967296",
      "x".repeat(2_000),
      "PUBLISH {token} {sum("")} 0 {sum(bare_map)} 7",
      "PUBLISH {token} {sum("")} 33554433 {sum(bare_map)} 7",
      "PUBLISH {token} {sum("a")} 1 {sum("")} 33554433",
    )
    reply = write_bytes("stranger", "{line}\n{publish_line("image")}", 10s)
    expect reply.bytes() == "ERR bad\n" and reply.is_closed()
  })
}
