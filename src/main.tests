// These tests run the real server on a simulated network, disk and clock, and speak its protocol.
import codec
import gzip
import random
import sim
import tasks
import server/scenarios {
  checkpoint, close, count_writes_containing, DiskFault, main_host, power_loss, wait, start,
  set_disk_fault, write_bytes,
}
import /share/files
import /share/images { Image }
import /share/maps
import /share/patches
import /share/samples { Sample }
import ./matching
import ./tests/firmware
import ./tests/helpers { noise, sum, token, with_bit_flipped }
import ./tests/server/callers {
  ask, bare_map, Caller, fetch, fetch_block, fetch_packed, is_plain, jumps, patched, publish,
  publish_line, publish_samples, publish_version, Run, send, unknown, whole_offer, with_server,
}

with scenarios

test "a caller whose image is unknown gets the whole of the latest one" {
  with_server(() => {
    image = noise(each(1, 16_384, 16_385, 40_000), 1)
    _ = publish("team", image)
    offer = send("device", "OFFER {unknown}\n")
    expect offer == whole_offer(image)
    expect fetch("device", offer) == image
    expect send("device", "OFFER {sum(image)}\n") == "CURRENT"
  })
}

test "a block's check is the CRC-32 of the file's checksum, its number and its bytes" {
  with_server(() => {
    _ = publish("team", "abc")
    expect send("device", "BLOCK image {sum("abc")} 0\n") == "BLOCK 3 e680ef91\nabc"
  })
}

test "pipelined requests are answered in order, until one is refused" {
  with_server(() => {
    _ = publish("team", "abc")
    abc = sum("abc")
    requests = [
      "OFFER {unknown}\n",
      "BLOCK image {abc} 0\n",
      "OFFER {abc}\n",
      "BLOCK image {abc} 1\n",
      "OFFER {abc}\n",
    ]
    reply = write_bytes("device", requests.join(""), 10s)
    expect reply.bytes()
      == "DOWNLOAD image {abc} 3 {abc}\nBLOCK 3 e680ef91\nabcCURRENT\nERR missing\n"
    expect reply.is_closed()
  })
}

test "nothing is offered or sent that wasn't published" {
  with_server(() => {
    expect send("early", "OFFER {unknown}\n") == "ERR empty"
    _ = publish("team", "abc")
    expect send("past the end", "BLOCK image {sum("abc")} 1\n") == "ERR missing"
    expect send("another file", "BLOCK image {sum("abd")} 0\n") == "ERR missing"
  })
}

// This runs many times, with a crash, a power loss or a failing disk at each write in turn.
test "whatever fails, an image is published whole or not at all, and a confirmed one is kept" {
  with_server(() => {
    (first, second) = (noise(100, 1), noise(17_000, 2))
    _ = publish("setup", first)
    reply = simulate(() => publish("team", second))
    power_loss()
    start([])

    served = fetch("device", send("device", "OFFER {unknown}\n"))
    expect served == second or (served == first and not reply.starts_with("PUBLISHED"))
  })
}

test "the team publishes an image" {
  with_server(() => {
    expect publish("team", "first image") == "PUBLISHED {sum("first image")}"
    expect count_writes_containing("first image") > 0
  })
}

test "a wrong token can't publish" {
  with_server(() => {
    reply =
      write_bytes("stranger", publish_line("forged", with_token: "guess") + "forged{bare_map}", 10s)
    expect reply.bytes() == "ERR denied\n" and reply.is_closed()
    expect count_writes_containing("forged") == 0
  })
}

test "a token that's nearly right is refused, even on a connection that has published" {
  with_server(() => {
    _ = publish("team", "first image")
    guess = each(token[1..], token[..19], "{token}0", token.upper_ascii(), "team", "team:{token}")
    expect send("team", publish_line("forged", with_token: guess)) == "ERR denied"
    expect send("device", "OFFER {sum("first image")}\n") == "CURRENT"
  })
}

test "a stranger who keeps guessing gets nothing published, and doesn't lock the team out" {
  with_server(() => {
    for n in 0..40 {
      reply = send("stranger {n}", publish_line("forged", with_token: "guess{n}"))
      expect reply == "ERR denied" or (n > 0 and reply == "ERR busy")
    }

    expect send("early", "OFFER {unknown}\n") == "ERR empty"
    expect publish("team", "first image") == "PUBLISHED {sum("first image")}"
  })
}

test "an upload that doesn't match its checksum is refused" {
  with_server(() => {
    expect send("team", publish_line("first image")) == "READY"
    expect send("team", each("first imagfbase 0\n", "first imagebase 1\n")) == "ERR damaged"
    expect count_writes_containing("first imag") == 0
  })
}

test "a map with a mistake publishes nothing" {
  with_server(() => {
    expect publish("team", "first image", "base 0\nabs32 8\n") == "ERR map 2 outside"
    expect send("device", "OFFER {unknown}\n") == "ERR empty"
  })
}

test "the team can publish on the connection that was told of a mistake in its map" {
  with_server(() => {
    expect publish("team", "abc", "base 0\nabs32 0") == "ERR map 2 outside"
    reply = write_bytes("team", "", 1s)
    expect reply.bytes() == "" and not reply.is_closed()
    expect publish("team", "abc", "base 0") == "PUBLISHED {sum("abc")}"
  })
}

test "a caller can fetch a field table, but not a map" {
  with_server(() => {
    map = "base 0\nfunction secret_plan 0 11\nabs32 4\n"
    _ = publish("team", "first image", map)
    table: List<u8> = [0, 4 * 8 + 1]
    expect fetch_block("device", "fields", sum(table), 0) == table
    expect send("device", "BLOCK map {sum(map)} 0\n") == "ERR missing"
  })
}

test "an image that can't be saved isn't confirmed" {
  with_server(() => {
    set_disk_fault(:full)
    expect publish("team", "first image") == "ERR down"
  })
}

test "a line that isn't a request closes the connection" {
  with_server(() => {
    line = each(
      "HELLO",
      "",
      "OFFER 1234",
      "OFFER gzip",
      "OFFER {sum("")} zip",
      "OFFER {sum("")} gzip gzip",
      "OFFER {sum("")} gzip {sum("")}",
      "OFFER {sum("")} {sum("")} zip",
      "BLOCK image {sum("")} -1",
      "BLOCK image {sum("")} 4294967296",
      "x".repeat(2_000),
      "PUBLISH {token} {sum("")} 0 {sum(bare_map)} 7",
      "PUBLISH {token} {sum("")} 33554433 {sum(bare_map)} 7",
      "PUBLISH {token} {sum("a")} 1 {sum("")} 33554433",
    )
    reply = write_bytes("stranger", "{line}\n{publish_line("image")}", 10s)
    expect reply.bytes() == "ERR bad\n" and reply.is_closed()
  })
}

// ## Patches

test "a caller with any older image gets a patch straight to the latest" {
  with_server(() => {
    (first, second, third) = (publish_version(1), publish_version(2), publish_version(3))
    for image in [first, second] {
      offer = ask("device", image)
      expect offer.ends_with(sum(third.bytes)) and patched("device", image, offer) == third
    }
  })
}

test "a caller whose field table is missing or wrong is offered that first" {
  with_server(() => {
    (first, _) = (publish_version(1), publish_version(2))
    offer = send("device", "OFFER {sum(first.bytes)} {each("", sum("damaged"))}\n")
    expect offer.starts_with("DOWNLOAD fields ") and fetch("device", offer) == first.field_table()
  })
}

test "the whole image is offered when a patch would be larger" {
  with_server(() => {
    (first, second) = (noise(500, 1), noise(500, 2))
    for image in [first, second] { _ = publish("team", image) }
    expect ask("device", maps.parse(first, bare_map).image) == whole_offer(second)
  })
}

test "the field table counts toward the size of a patch, for a caller that's missing it" {
  with_server(() => {
    first = noise(100, 1)
    map = bare_map + List.filled_by(100, at => "rel8 {at}\n").join("")
    second = first + noise(1, 2)
    for image in [first, second] { _ = publish("team", image, map) }
    expect send("device", "OFFER {sum(first)}\n") == whole_offer(second)
    expect ask("device", maps.parse(first, map).image).starts_with("DOWNLOAD patch ")
  })
}

test "the whole image wins a tie with the patch, or with the table and the patch" {
  with_server(() => {
    // The patch has 11 bytes, and the table 1.
    (size, with_table, without_table) =
      each((11, "image", "image"), (12, "patch", "image"), (13, "patch", "fields"))
    first = List.filled_by(size, at => u8(at + 1))
    second = first[..size - 1] + [0]
    for image in [first, second] { _ = publish("team", image, "base 0\nfunction f 0 {size}") }

    word = each("", " gzip")
    for (has, kind) in [("{sum(first)} {sum([0])}", with_table), (sum(first), without_table)] {
      offer = send("device", "OFFER {has}{word}\n")
      file = fetch("device", offer)
      expect offer == "DOWNLOAD {kind} {sum(file)} {file.size} {sum(second)}"
      match kind {
        "image" => expect file == second
        "fields" => expect file == [0]
        else => expect file.size == 11
      }
    }
  })
}

// Publishes two images, and fetches the 1,001-byte table for the first, whose patch is tiny.
fn fetch_large_table(connection: Str) -> Image {
  first = noise(2_000, 1)
  map = jumps(0, 1_000)
  for image in [first, first + noise(1, 2)] { _ = publish("team", image, map) }
  expect fetch(connection, send(connection, "OFFER {sum(first)}\n")).size == 1_001
  maps.parse(first, map).image
}

test "an update stops if a release after its table would take it past the whole image" {
  with_server(() => {
    first = fetch_large_table("device")

    // Of these, one is sent whole, one is patched, and one is the same image with another map.
    (image, map) = each(
      (noise(900, 3), bare_map),
      (first.bytes[1_000..] + noise(500, 3), bare_map),
      (first.bytes + noise(1, 2), jumps(1_000, 2_000)),
    )
    _ = publish("team", image, map)
    expect ask("device", first) == "ERR missing"

    offer = ask("next run", first)
    expect offer.ends_with(sum(image)) and fetch("next run", offer).size <= image.size
  })
}

test "an update goes on to a release after its table, if it's still within the whole image" {
  with_server(() => {
    first = fetch_large_table("device")
    image = first.bytes + noise(2, 3)
    _ = publish("team", image, jumps(0, 1_000))
    expect patched("device", first, ask("device", first))?.bytes == image
  })
}

test "publishing an old image again rolls devices back to it" {
  with_server(() => {
    (first, second) = (publish_version(1), publish_version(2))
    expect patched("device", first, ask("device", first)) == second
    _ = publish_version(1)
    expect ask("device", first) == "CURRENT"
    expect patched("device", second, ask("device", second)) == first
  })
}

test "a patch is made again when a map is replaced" {
  with_server(() => {
    (first, second) = (publish_version(1), publish_version(2))
    _ = ask("device", first)
    _ = publish("team", second.bytes, bare_map)
    expect patched("device", first, ask("device", first))
      == maps.parse(second.bytes, bare_map).image
  })
}

test "a patch is removed once there's a later release, and what's still needed isn't" {
  with_server(() => {
    (first, second) = (publish_version(1), publish_version(2))
    patch = ask("device", first).words().get(2) else panic("no offer")
    _ = publish_version(2)
    expect fetch_block("device", "patch", patch, 0) is some(block) and not block.is_empty()

    _ = publish_version(3)
    expect send("late", "BLOCK patch {patch} 0\n") == "ERR missing"
    for image in [first, second] {
      expect fetch("device", whole_offer(image.bytes)) == image.bytes
      expect fetch("device", send("device", "OFFER {sum(image.bytes)}\n")) == image.field_table()
    }
  })
}

test "a patch keeps its name across a restart, so its download can go on" {
  with_server(() => {
    (first, second) = (publish_version(1), publish_version(2))
    offer = ask("before", first)
    power_loss()
    start([])
    expect patched("after", first, offer) == second
    expect ask("after", first) == offer
  })
}

test "the whole image is offered while there's no room to save a patch" {
  with_server(() => {
    (first, second) = (publish_version(1), publish_version(2))
    set_disk_fault(:full)
    expect ask("device", first) == whole_offer(second.bytes)
    set_disk_fault(:ok)
    expect patched("device", first, ask("device", first)) == second
  })
}

// Which of six older images each device has.
type Older = Size where it < 6
type Fleet = List<Older> where 1 <= it.size <= 24

fn numbered_image(number: Size) -> List<u8> { noise(200, 1) + noise(number, 2) }

fn numbered_request(number: Size) -> Text { "OFFER {sum(numbered_image(number))}\n" }

const latest_number = 7

// Returns the fleet's offers, and how many attempts at a patch failed. Work takes no time in a
// scene, so a slow save of someone else's patch keeps the devices waiting until all have asked.
fn ask_together(fleet: [Older], then: DiskFault) -> (List<Text>, Int) {
  for number in 0..=latest_number { _ = publish("team", numbered_image(number)) }
  set_disk_fault(:slow(5s))
  since = checkpoint()
  (_, offers, _) = tasks.all(
    () => send("someone else", numbered_request(6), 2m),
    () => {
      _ = tasks.sleep(1s)
      tasks.map_index(fleet.size, i => send("device {i}", numbered_request(fleet[i]), 2m))
    },
    () => {
      _ = tasks.sleep(2s)
      set_disk_fault(then)
    },
  )

  (offers, since.log_lines().count(line => line.contains("can't make a patch")))
}

test "a fleet that waits for a patch that can't be saved shares one attempt" {
  with_server(() => {
    (offers, failures) = ask_together(List.filled(20, Older(0)), :full)
    expect offers.all(offer => offer == whole_offer(numbered_image(latest_number)))
    expect failures == 1
  })
}

test "devices that ask together wait once for each patch, however many need it" (fleet: Fleet) {
  with_server(() => {
    // On the slow disk, there's only time for some of the patches before callers are told `busy`.
    is_full = each(true, false)
    (offers, failures) = ask_together(fleet, if is_full { :full } else { :slow(10s) })
    for i, offer in offers {
      expect offer == offers[fleet.find(fleet[i]) else panic("it's in the fleet")]
      if is_full { expect offer == whole_offer(numbered_image(latest_number)) }
    }

    expect failures == if is_full { Set.of(fleet).size } else { 0 }
  })
}

test "devices that ask while the team publishes leave no stale patch behind" {
  with_server(() => {
    (first, second) = (publish_version(1), publish_version(2))
    sample = samples.make(20, 3)
    expect send("team", publish_line(sample.image, sample.map)) == "READY"
    (offers, _) = simulate(
      only: [],
      () => tasks.all(
        () => tasks.map_index(3, i => ask("device-{i}", first)),
        () => send("team", concat([sample.image, sample.map])),
      ),
    )

    for offer in offers {
      expect offer.starts_with("DOWNLOAD patch ")
      expect offer.ends_with(sum(second.bytes)) or offer.ends_with(sum(sample.image))
    }

    expect patched("later", first, ask("later", first))?.bytes == sample.image
  })
}

// ## Packed downloads

// Publishes an image that's one function with these fields, and then the same with another last
// byte. Returns the table of both, and the second image.
fn publish_with_last_byte_changed(image: [u8], fields: [Text]) -> (List<u8>, List<u8>) {
  map = "base 0x1000\nfunction all 0 {image.size}\n{fields.join("\n")}"
  var next = copy image
  next[next.size - 1] ^= 1
  publish_samples([Sample { image: copy image, map }, Sample { image: next, map }])
  (maps.parse(image, map).image.field_table(), next)
}

test "an image is packed for a caller that says gzip, and stays plain for one that doesn't" {
  with_server(() => {
    a = firmware.a()
    publish_samples([a])
    offer = send("device", "OFFER {unknown} gzip\n")
    expect a.image.size == 256_000
    expect fetch_packed("device", offer, "image", a.image, a.image) < 90_000
    expect send("device", "OFFER {unknown}\n") == whole_offer(a.image)
    expect send("device", "OFFER {sum(a.image)} gzip\n") == "CURRENT"

    // The packed bytes are no image that a device could have, and no other kind of file.
    packed = offer.words().get(2) else panic("no offer")
    expect send("device", "OFFER {packed} gzip\n") == offer
    expect send("device", "BLOCK {each("map", "fields", "patch")} {packed} 0\n") == "ERR missing"
  })
}

test "a table that packs well can make the patch worthwhile, and what doesn't shrink is plain" {
  with_server(() => {
    older = noise(60_000, 1)
    (table, newer) =
      publish_with_last_byte_changed(older, List.filled_by(60_000, at => "rel8 {at}"))
    expect table.size == 60_002 and send("plain", "OFFER {sum(older)}\n") == whole_offer(newer)

    offer = send("device", "OFFER {sum(older)} gzip\n")
    expect fetch_packed("device", offer, "fields", table, newer) < 400
    expect is_plain(send("device", "OFFER {sum(older)} {sum(table)} gzip\n"), "patch")
    expect send("device", "OFFER {unknown} gzip\n") == whole_offer(newer)
  })
}

// Publishes zeros with 4,000 scattered fields, whose table packs to far more than the image does.
fn publish_scattered_zeros() -> (List<u8>, List<u8>, List<u8>) {
  var rng = random.new(1), offsets = List.filled_by(16_000, word => 4 * word)
  rng.shuffle(edit offsets)
  older = List.filled(64_000, u8(0))
  (table, newer) = publish_with_last_byte_changed(older, offsets[..4_000].map(at => "abs32 {at}"))
  (older, table, newer)
}

test "an image that packs well is sent in place of a table and a patch" {
  with_server(() => {
    (older, table, newer) = publish_scattered_zeros()
    expect send("plain", "OFFER {sum(older)}\n")
      == "DOWNLOAD fields {sum(table)} {table.size} {sum(newer)}"
    expect gzip.compress(table).size > 2_000

    offer = send("device", "OFFER {sum(older)} gzip\n")
    expect fetch_packed("device", offer, "image", newer, newer) < 400

    patch = send("plain", "OFFER {sum(older)} {sum(table)}\n")
    expect is_plain(patch, "patch")
    expect send("device", "OFFER {sum(older)} {sum(table)} gzip\n") == patch
  })
}

test "an update stops if a release after its packed table takes it past the image as it's sent" {
  with_server(() => {
    (a, b) = (firmware.a(), firmware.b())
    table = firmware.table_of(a)
    publish_samples([a, b])
    _ = fetch_packed(
      "device",
      send("device", "OFFER {sum(a.image)} gzip\n"),
      "fields",
      table,
      b.image,
    )

    // Neither has a patch that's smaller. The second would fit if the limit were its plain size.
    is_noise = each(true, false)
    image = if is_noise { noise(256_000, 1) } else { copy "ab".repeat(128_000).bytes }
    _ = publish("team", image, "base 0x1000\n")
    request = "OFFER {sum(a.image)} {sum(table)} gzip\n"
    expect send("device", request) == "ERR missing"

    offer = send("next run", request)
    if is_noise {
      expect offer == whole_offer(image)
    } else {
      expect fetch_packed("next run", offer, "image", image, image) < 1_000
    }
  })
}

test "a release withdraws a packed image, and keeps the plain one" {
  with_server(() => {
    a = firmware.a()
    publish_samples([a])
    packed = send("device", "OFFER {unknown} gzip\n").words().list()[2]
    expect fetch_block("device", "image", packed, 0) is not none
    publish_samples([firmware.b()])
    expect send("device", "BLOCK image {packed} 3\n") == "ERR missing"
    expect fetch("archive", whole_offer(a.image)) == a.image
  })
}

// ## When packing fails, and when many ask

fn failed_packings(since: scenarios.Checkpoint) -> Int {
  since.log_lines().count(line => line.contains("so it counts as plain"))
}

test "a file is offered plain while there's no room to save its packed copy" {
  with_server(() => {
    (a, b) = (firmware.a(), firmware.b())
    table = firmware.table_of(a)
    publish_samples([a, b])
    (has, kind) =
      each((unknown, "image"), (sum(a.image), "fields"), ("{sum(a.image)} {sum(table)}", "patch"))
    plain = send("plain", "OFFER {has}\n")

    set_disk_fault(:full)
    since = checkpoint()
    expect send("device", "OFFER {has} gzip\n") == plain and failed_packings(since) > 0
    set_disk_fault(:ok)
    _ = fetch_packed(
      "next run",
      send("next run", "OFFER {has} gzip\n"),
      kind,
      fetch("plain", plain),
      b.image,
    )
  })
}

test "the whole image is still packed if the patch can't be saved" {
  with_server(() => {
    (a, b) = (firmware.a(), firmware.b())
    publish_samples([a, b])
    whole = send("blank", "OFFER {unknown} gzip\n")
    set_disk_fault(:full)
    expect send("device", "OFFER {sum(a.image)} gzip\n") == whole and not is_plain(whole, "image")
  })
}

test "an update that began while its image couldn't be packed isn't stopped once it can" {
  with_server(() => {
    (older, table, newer) = publish_scattered_zeros()
    patch = send("plain", "OFFER {sum(older)} {sum(table)}\n")
    set_disk_fault(:full)
    expect fetch("device", send("device", "OFFER {sum(older)} gzip\n")) == table

    set_disk_fault(:ok)
    if each(true, false) { _ = send("blank", "OFFER {unknown} gzip\n") }
    expect send("device", "OFFER {sum(older)} {sum(table)} gzip\n") == patch

    // The update after that one counts the image as packed.
    offer = send("device", "OFFER {sum(older)} gzip\n")
    expect fetch_packed("device", offer, "image", newer, newer) < table.size
  })
}

test "a caller that has waited too long for a packed copy gets the plain file" {
  with_server(() => {
    image = "ab".repeat(500)
    _ = publish("team", image)
    set_disk_fault(:slow(25s))
    since = checkpoint()
    expect send("device", "OFFER {unknown} gzip\n", 2m) == whole_offer(image)
    expect failed_packings(since) == 1
  })
}

test "a fleet shares one packed copy, and others are served while it's made" {
  with_server(() => {
    image = "ab".repeat(500)
    _ = publish("team", image)
    set_disk_fault(:slow(15s))  // There's no time for a second save.
    since = checkpoint()
    (offers, _) = tasks.all(
      () => tasks.map_index(20, i => send("device {i}", "OFFER {unknown} gzip\n", 2m)),
      () => {
        _ = tasks.sleep(1s)
        expect fetch("plain", send("plain", "OFFER {unknown}\n")) == image
      },
    )

    expect offers.all(offer => offer == offers[0]) and failed_packings(since) == 0
    _ = fetch_packed("device 0", offers[0], "image", image, image)
  })
}

test "a file isn't packed again after a restart, whether or not it shrank" {
  with_server(() => {
    _ = publish("team", each(copy "ab".repeat(500).bytes, noise(1_000, 1)))
    offer = send("before", "OFFER {unknown} gzip\n")
    power_loss()
    start([])
    set_disk_fault(:full, optional: true)  // Nothing should be written.
    since = checkpoint()
    _ = fetch("after", offer)
    expect send("after", "OFFER {unknown} gzip\n") == offer and failed_packings(since) == 0
  })
}

test "devices that ask while the team publishes leave no stale packed copy behind" {
  with_server(() => {
    (first, second) = ("ab".repeat(500), "cd".repeat(500))
    _ = publish("team", first)
    expect send("team", publish_line(second)) == "READY"
    (offers, _) = simulate(
      only: [],
      () => tasks.all(
        () => tasks.map_index(3, i => send("device-{i}", "OFFER {unknown} gzip\n")),
        () => send("team", second + bare_map),
      ),
    )

    expect offers.all(offer => offer.ends_with(" gzip 1000"))
    expect send("late", "BLOCK image {sum(gzip.compress(first))} 0\n") == "ERR missing"
    _ = fetch_packed("later", send("later", "OFFER {unknown} gzip\n"), "image", second, second)
  })
}

// This runs many times, with a crash, a power loss or a failing disk at each write in turn.
test "whatever fails while a file is packed, no offer is refused and the copy is whole" {
  with_server(() => {
    image = noise(17_000, 1) + List.filled(1_000, u8(0))
    _ = publish("team", image)
    reply = simulate(() => send("device", "OFFER {unknown} gzip\n"))
    expect not reply.starts_with("ERR")
    power_loss()
    start([])
    _ = fetch_packed("later", send("later", "OFFER {unknown} gzip\n"), "image", image, image)
  })
}

// ## A damaged store

// Waits until the store has moved what it has saved from its log to a table's file.
fn settle() { wait(10h, jumps: 10) }

// Changes one byte of the store's copy of a file.
fn flip_bit_in(file: [u8]) {
  middle = file[file.size / 2..][..16]
  damaged = main_host().edit_disk(disk => {
    for _, edit contents in disk.files {
      at = contents.find_bytes(middle) else continue
      contents = with_bit_flipped(contents, at)
      return true
    }

    false
  })

  expect damaged
}

// Damages a file while the server is off.
fn damage_saved(file: [u8]) {
  sim.allow_panics(1)  // The store ends a damaged read with one, and turns that into a failure.
  settle()
  power_loss()
  flip_bit_in(file)
  start([])
}

test "a rollback to an image that the disk has damaged isn't confirmed" {
  with_server(() => {
    (first, second) = (noise(40_000, 1), noise(40_000, 2))
    for image in [first, second] { _ = publish("setup", image) }
    damage_saved(first)
    expect publish("team", first) == "ERR down"
    expect fetch("device", send("device", "OFFER {unknown}\n")) == second
  })
}

// A release's image, map and field table. Each is large and random enough for the store to keep it
// apart from the others, and uncompressed.
fn scattered_release(seed: Int) -> (List<u8>, Text, List<u8>) {
  var rng = random.new(seed), map = "", at = 0
  for _ in 0..6_000 {
    map.add("rel8 {at}\n")
    at += 1 + rng.below(15)
  }

  (image, comment) = (rng.bytes(at), codec.base64(rng.bytes(map.size)))
  map = "{bare_map}#{comment}\n{map}"
  (image, map, maps.parse(image, map).image.field_table())
}

test "whatever the disk has damaged, a release is confirmed exactly if all of it can be read" {
  with_server(() => {
    (unrelated, older, latest) = (scattered_release(1), scattered_release(2), scattered_release(3))
    for (image, map, _) in [unrelated, older, latest] { _ = publish("setup", image, map) }

    // The team may send the latest release again, or roll back, with or without a new map.
    (image, map, table) = each(older, latest)
    new_map = each(map, "{map}# a comment\n")
    damaged = each(image, copy map.bytes, table, unrelated.0)
    damage_saved(damaged)

    reply = publish("team", image, new_map)
    offer = send("device", "OFFER {unknown}\n")
    if damaged == image or damaged == new_map.bytes or damaged == table {
      expect reply == "ERR down" and offer == whole_offer(latest.0)
    } else {
      expect reply == "PUBLISHED {sum(image)}" and fetch("device", offer) == image
      expect fetch("device", "DOWNLOAD fields {sum(table)} {table.size} -") == table
    }
  })
}

// Two releases whose image, table and patch all shrink under gzip, but not under the store's own
// compression, so that each file can be found on the disk.
fn close_releases() -> (Sample, Sample) {
  (bytes, map, _) = scattered_release(1)
  older = bytes.map(byte => byte % 64)
  var rng = random.new(2), newer = copy older, at = 0
  while at < newer.size {
    newer[at] ^= 1
    at += 1 + rng.below(60)
  }

  (Sample { image: older, map }, Sample { image: newer, map })
}

type Holding = nothing | image | image_and_table

fn Holding.caller(self, older: Sample, says_gzip: Bool) -> Caller {
  match self {
    :nothing => Caller { says_gzip }
    :image => Caller { image: older.image, says_gzip }
    :image_and_table => Caller { image: older.image, table: firmware.table_of(older), says_gzip }
  }
}

// Runs one update on a new connection, and returns the kinds of file that it took, or none if it
// was refused. It has to end with exactly the `latest` image.
fn kinds_taken(caller: Caller, older: Sample, latest: Sample) -> Text? {
  _ = send("caller", "")  // This opens the connection, if it's the first update.
  close("caller")
  Run { downloads, was_refused } = caller.update("caller")
  table = firmware.table_of(older)
  expect downloads.all(file => file.kind != "fields" or file.plain == table)
  if was_refused { return none }

  kinds = downloads.map(file => file.kind).join(" ")
  last = downloads.last()?.plain else panic("nothing was offered")
  if kinds == "image" {
    expect last == latest.image
  } else {
    expect patches.apply_on_device(older.image, table, last)?.image == latest.image
  }

  kinds
}

test "a device that lacks a damaged field table gets the whole image, and one that has it a patch" {
  with_server(() => {
    (older, latest) = close_releases()
    publish_samples([older, latest])
    damage_saved(firmware.table_of(older))
    sim.allow_panics(10)

    says_gzip = each(true, false)
    expect kinds_taken(Holding.image.caller(older, says_gzip), older, latest) == "image"
    expect kinds_taken(Holding.image_and_table.caller(older, says_gzip), older, latest) == "patch"
  })
}

test "a damaged patch or packed copy is logged, and the update does without it" {
  with_server(() => {
    (older, latest) = close_releases()
    publish_samples([older, latest])
    with_table = "{sum(older.image)} {sum(firmware.table_of(older))}"
    (words, caller, kinds) = each(
      ("{unknown} gzip", Holding.nothing.caller(older, says_gzip: true), "image"),
      ("{sum(older.image)} gzip", Holding.image.caller(older, says_gzip: true), "fields patch"),
      ("{with_table} gzip", Holding.image_and_table.caller(older, says_gzip: true), "patch"),
      ("{with_table} gzip", Holding.image.caller(older, says_gzip: true), "fields patch"),
      (with_table, Holding.image_and_table.caller(older, says_gzip: false), "image"),
      (with_table, Holding.image.caller(older, says_gzip: false), "image"),
    )
    offer = send("before", "OFFER {words}\n")
    expect offer.contains(" gzip ") == caller.says_gzip
    damaged = fetch("before", offer)
    damage_saved(damaged)
    sim.allow_panics(10)

    since = checkpoint()
    for _ in 0..2 { expect kinds_taken(caller, older, latest) == kinds }
    expect since.was_logged(sum(damaged))
  })
}

fn all_callers(older: Sample) -> List<Caller> {
  Holding.all.flat_map(has => [true, false].map(says_gzip => has.caller(older, says_gzip)))
}

// When the damage comes. Before the first offers there's no patch and no packed copy.
type Timing = before_offers | while_off | while_running

// The store keeps small files together, so one bit may damage several.
test "wherever the disk flips a bit, devices get the latest image if that's sound" {
  set_time_limit(120s)
  with_server(() => {
    (older, latest) = (samples.make(60, 1), samples.make(60, 19))
    publish_samples([older, latest])
    (timing, place) = (each(Timing.all), each(0..24))
    var rng = random.new(place), devices = all_callers(older)
    rng.shuffle(edit devices)
    if timing is not :before_offers {
      for caller in devices { expect kinds_taken(caller, older, latest) is not none }
    }

    settle()
    if timing is not :while_running { power_loss() }
    main_host().edit_disk(disk => {
      tables = disk.files.keys().filter(name => name.ends_with(".table"))
      largest = tables.max_by(name => disk.files.get(name)?.size else 0) else panic("no table")
      edit contents = disk.files.get(largest) else panic("it's listed")
      contents = with_bit_flipped(contents, contents.size * (2 * place + 1) / 48)
    })

    sim.allow_panics(100)
    if timing is not :while_running { start([]) }

    // Only the run that first meets the damage may fail.
    failures = (devices + devices).count(caller => kinds_taken(caller, older, latest) is none)
    expect failures <= 1 or Caller {}.update("caller").was_refused
  })
}

// ## Privacy

// Gives each function another name. Names that were the same still are, and no others.
fn renamed(map: Str, rename: fn(Str) -> Text) -> Text {
  map.lines()
    .map(line => match line.words().list() {
      ["function", name, offset, size] => "function {rename(name)} {offset} {size}"
      else => Text(line)
    })
    .join("\n")
}

// Publishes two versions with these maps, and returns all that a caller can then fetch. It also
// asks for each of the `secrets` as every kind of file.
fn seen_by_caller(versions: [Sample], maps_of: [Text], secrets: [Text]) -> List<List<u8>> {
  for index, version in versions { _ = publish("team", version.image, maps_of[index]) }

  var seen = List<List<u8>>()
  table = maps.parse(versions[0].image, versions[0].map).image.field_table()
  for has in [Text(unknown), sum(versions[0].image), "{sum(versions[0].image)} {sum(table)}"] {
    offer = send("caller", "OFFER {has}\n")
    seen.extend([copy offer.bytes, fetch("caller", offer)])
  }

  for secret in secrets {
    seen.push(copy send("caller", "OFFER {sum(secret)}\n").bytes)
    for kind in files.Kind.all {
      seen.push(copy send("prober", "BLOCK {kind.name} {sum(secret)} 0\n").bytes)
      close("prober")
    }
  }

  seen
}

test "no reply depends on what the functions are called" {
  with_server(() => {
    versions = [samples.make(20, 1), samples.make(20, 3)]

    // The other names have other lengths, and sort in another order.
    real = versions.map(version => version.map)
    other = real.map(map => renamed(map, name => sum(name)[..10 + name.size % 3]))
    secrets = real + other
    expect seen_by_caller(versions, real, secrets) == seen_by_caller(versions, other, secrets)
  })
}

// ## Against a plain model

// Two of the images are nearly the same, and the third has nothing in common with them. The last
// two pack well, and so does the patch between them.
type Picture = first | shifted | unrelated | repeated | repeated_more

// With `dense`, the field table is larger than the image.
type Fields = no_fields | sparse | dense

type Action =
  | publish(Picture, Fields)
  | update(Picture, table: Fields?, says_gzip: Bool)
  | cut_power

type Actions = List<Action> where it.size <= 12

fn build_of(picture: Picture, fields: Fields) -> (maps.Build, Text) {
  image = match picture {
    :first => noise(200, 1)
    :shifted => noise(3, 2) + noise(200, 1)
    :unrelated => noise(90, 3)
    :repeated => noise(100, 4) + List.filled(100, u8(7))
    :repeated_more =>
      noise(100, 4) + List.filled_by(300, at => u8(if at < 100 { 7 } else { at % 2 }))
  }

  map = match fields {
    :no_fields => Text(bare_map)
    :sparse => jumps(20, 30)
    :dense => jumps(0, image.size)
  }

  (maps.parse(image, map), map)
}

fn as_sent(file: [u8], says_gzip: Bool) -> List<u8> {
  packed = gzip.compress(file)
  if says_gzip and packed.size < file.size { packed } else { copy file }
}

fn total_size(downloads: [List<u8>]) -> Int { downloads.sum(file => file.size) }

// The files that a device should fetch, as they're sent. `source` is its release, if the server has
// that.
fn expected_files(
  source: maps.Build?,
  table: [u8]?,
  latest: maps.Build,
  says_gzip: Bool,
) -> List<List<u8>> {
  whole = as_sent(latest.image.bytes, says_gzip)
  known = source else return [whole]
  if known.image.bytes == latest.image.bytes { return [] }

  patch = matching.make_patch(known, latest)
  if patch.size >= latest.image.bytes.size { return [whole] }
  needed: List<List<u8>> = if table == known.image.field_table() {
    [as_sent(patch, says_gzip)]
  } else {
    [as_sent(known.image.field_table(), says_gzip), as_sent(patch, says_gzip)]
  }

  if total_size(needed) < whole.size { needed } else { [whole] }
}

// Runs an update that mustn't be refused, and returns its files as they were sent.
fn fetched_files(connection: Str, caller: Caller) -> List<List<u8>> {
  run = caller.update(connection)
  expect not run.was_refused
  run.downloads.map(file => file.sent)
}

test "the server agrees with a plain list of releases" (actions: Actions) {
  with_server(() => {
    var published = List<(Picture, Fields)>()
    for number, action in [Action.publish(:first, :sparse)] + actions {
      connection = "caller {number}"
      match action {
        :publish(picture, fields) => {
          (build, map) = build_of(picture, fields)
          expect publish(connection, build.image.bytes, map) == "PUBLISHED {sum(build.image.bytes)}"
          published.push((picture, fields))
        }
        :update(picture, fields, says_gzip) => {
          image = build_of(picture, :no_fields).0.image.bytes
          table = fields.map(had => build_of(picture, had).0.image.field_table())
          source = published
            .last_where(release => release.0 == picture)
            .map(release => build_of(release.0, release.1).0)
          latest = published[published.size - 1]
          target = build_of(latest.0, latest.1).0
          fetched = fetched_files(connection, Caller { image, table, says_gzip })
          expect fetched == expected_files(source, table, target, says_gzip)
          expect total_size(fetched) <= total_size(expected_files(source, table, target, false))
        }
        :cut_power => {
          power_loss()
          start([])
        }
      }
    }

    for (picture, fields) in published {
      image = build_of(picture, fields).0.image.bytes
      expect fetch("archive", whole_offer(image)) == image
    }
  })
}

test "between any two releases, saying gzip takes the model's files and no more bytes" {
  with_server(() => {
    (older, newer, fields) = (each(Picture.all), each(Picture.all), each(Fields.all))
    ((source, old_map), (latest, new_map)) = (build_of(older, fields), build_of(newer, fields))
    _ = publish("team", source.image.bytes, old_map)
    _ = publish("team", latest.image.bytes, new_map)
    for table in [none, some(source.image.field_table())] {
      packed = fetched_files("new", Caller { image: source.image.bytes, table, says_gzip: true })
      plain = fetched_files("old", Caller { image: source.image.bytes, table })
      expect packed == expected_files(source, table, latest, true)
      expect plain == expected_files(source, table, latest, false)
      expect total_size(packed) <= total_size(plain)
    }
  })
}
