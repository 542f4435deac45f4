// Which download a caller is offered, and how much one update may take.
import gzip
import random
import server/scenarios { set_disk_fault }
import /share/images { Image }
import /share/maps
import /share/samples { Sample }
import ../firmware
import ../helpers { noise, sum }
import ./callers {
  ask, bare_map, fetch, fetch_packed, is_plain, jumps, patched, publish, publish_samples,
  publish_version, send, unknown, whole_offer, with_server,
}

with scenarios

test "a caller with any older image gets a patch straight to the latest" {
  with_server(() => {
    (first, second, third) = (publish_version(1), publish_version(2), publish_version(3))
    for image in [first, second] {
      offer = ask("device", image)
      expect offer.ends_with(sum(third.bytes)) and patched("device", image, offer) == third
    }
  })
}

test "a caller whose field table is missing or wrong is offered that first" {
  with_server(() => {
    (first, _) = (publish_version(1), publish_version(2))
    offer = send("device", "OFFER {sum(first.bytes)} {each("", sum("damaged"))}\n")
    expect offer.starts_with("DOWNLOAD fields ") and fetch("device", offer) == first.field_table()
  })
}

test "the whole image is offered when a patch would be larger" {
  with_server(() => {
    (first, second) = (noise(500, 1), noise(500, 2))
    for image in [first, second] { _ = publish("team", image) }
    expect ask("device", maps.parse(first, bare_map).image) == whole_offer(second)
  })
}

test "the field table counts toward the size of a patch, for a caller that's missing it" {
  with_server(() => {
    first = noise(100, 1)
    map = bare_map + List.filled_by(100, at => "rel8 {at}\n").join("")
    second = first + noise(1, 2)
    for image in [first, second] { _ = publish("team", image, map) }
    expect send("device", "OFFER {sum(first)}\n") == whole_offer(second)
    expect ask("device", maps.parse(first, map).image).starts_with("DOWNLOAD patch ")
  })
}

test "the whole image wins a tie with the patch, or with the table and the patch" {
  with_server(() => {
    // The patch has 11 bytes, and the table 1.
    (size, with_table, without_table) =
      each((11, "image", "image"), (12, "patch", "image"), (13, "patch", "fields"))
    first = List.filled_by(size, at => u8(at + 1))
    second = first[..size - 1] + [0]
    for image in [first, second] { _ = publish("team", image, "base 0\nfunction f 0 {size}") }

    word = each("", " gzip")
    for (has, kind) in [("{sum(first)} {sum([0])}", with_table), (sum(first), without_table)] {
      offer = send("device", "OFFER {has}{word}\n")
      file = fetch("device", offer)
      expect offer == "DOWNLOAD {kind} {sum(file)} {file.size} {sum(second)}"
      match kind {
        "image" => expect file == second
        "fields" => expect file == [0]
        else => expect file.size == 11
      }
    }
  })
}

// ## Packed files

// Publishes an image that's one function with these fields, and then the same with another last
// byte. Returns the table of both, and the second image.
fn publish_with_last_byte_changed(image: [u8], fields: [Text]) -> (List<u8>, List<u8>) {
  map = "base 0x1000\nfunction all 0 {image.size}\n{fields.join("\n")}"
  var next = copy image
  next[next.size - 1] ^= 1
  publish_samples([Sample { image: copy image, map }, Sample { image: next, map }])
  (maps.parse(image, map).image.field_table(), next)
}

test "an image is packed for a caller that says gzip, and stays plain for one that doesn't" {
  with_server(() => {
    a = firmware.a()
    publish_samples([a])
    offer = send("device", "OFFER {unknown} gzip\n")
    expect a.image.size == 256_000
    expect fetch_packed("device", offer, "image", a.image, a.image) < 90_000
    expect send("device", "OFFER {unknown}\n") == whole_offer(a.image)
    expect send("device", "OFFER {sum(a.image)} gzip\n") == "CURRENT"

    // The packed bytes are no image that a device could have, and no other kind of file.
    packed = offer.words().get(2) else panic("no offer")
    expect send("device", "OFFER {packed} gzip\n") == offer
    expect send("device", "BLOCK {each("map", "fields", "patch")} {packed} 0\n") == "ERR missing"
  })
}

test "a table that packs well can make the patch worthwhile, and what doesn't shrink is plain" {
  with_server(() => {
    older = noise(60_000, 1)
    (table, newer) =
      publish_with_last_byte_changed(older, List.filled_by(60_000, at => "rel8 {at}"))
    expect table.size == 60_002 and send("plain", "OFFER {sum(older)}\n") == whole_offer(newer)

    offer = send("device", "OFFER {sum(older)} gzip\n")
    expect fetch_packed("device", offer, "fields", table, newer) < 400
    expect is_plain(send("device", "OFFER {sum(older)} {sum(table)} gzip\n"), "patch")
    expect send("device", "OFFER {unknown} gzip\n") == whole_offer(newer)
  })
}

// Publishes zeros with 4,000 scattered fields, whose table packs to far more than the image does.
fn publish_scattered_zeros() -> (List<u8>, List<u8>, List<u8>) {
  var rng = random.new(1), offsets = List.filled_by(16_000, word => 4 * word)
  rng.shuffle(edit offsets)
  older = List.filled(64_000, u8(0))
  (table, newer) = publish_with_last_byte_changed(older, offsets[..4_000].map(at => "abs32 {at}"))
  (older, table, newer)
}

test "an image that packs well is sent in place of a table and a patch" {
  with_server(() => {
    (older, table, newer) = publish_scattered_zeros()
    expect send("plain", "OFFER {sum(older)}\n")
      == "DOWNLOAD fields {sum(table)} {table.size} {sum(newer)}"
    expect gzip.compress(table).size > 2_000

    offer = send("device", "OFFER {sum(older)} gzip\n")
    expect fetch_packed("device", offer, "image", newer, newer) < 400

    patch = send("plain", "OFFER {sum(older)} {sum(table)}\n")
    expect is_plain(patch, "patch")
    expect send("device", "OFFER {sum(older)} {sum(table)} gzip\n") == patch
  })
}

// ## Between a field table and its patch

// Publishes two images, and fetches the 1,001-byte table for the first, whose patch is tiny.
fn fetch_large_table(connection: Str) -> Image {
  first = noise(2_000, 1)
  map = jumps(0, 1_000)
  for image in [first, first + noise(1, 2)] { _ = publish("team", image, map) }
  expect fetch(connection, send(connection, "OFFER {sum(first)}\n")).size == 1_001
  maps.parse(first, map).image
}

test "an update stops if a release after its table would take it past the whole image" {
  with_server(() => {
    first = fetch_large_table("device")

    // Of these, one is sent whole, one is patched, and one is the same image with another map.
    (image, map) = each(
      (noise(900, 3), bare_map),
      (first.bytes[1_000..] + noise(500, 3), bare_map),
      (first.bytes + noise(1, 2), jumps(1_000, 2_000)),
    )
    _ = publish("team", image, map)
    expect ask("device", first) == "ERR missing"

    offer = ask("next run", first)
    expect offer.ends_with(sum(image)) and fetch("next run", offer).size <= image.size
  })
}

test "an update goes on to a release after its table, if it's still within the whole image" {
  with_server(() => {
    first = fetch_large_table("device")
    image = first.bytes + noise(2, 3)
    _ = publish("team", image, jumps(0, 1_000))
    expect patched("device", first, ask("device", first))?.bytes == image
  })
}

test "an update stops if a release after its packed table takes it past the image as it's sent" {
  with_server(() => {
    (a, b) = (firmware.a(), firmware.b())
    table = firmware.table_of(a)
    publish_samples([a, b])
    _ = fetch_packed(
      "device",
      send("device", "OFFER {sum(a.image)} gzip\n"),
      "fields",
      table,
      b.image,
    )

    // Neither has a patch that's smaller. The second would fit if the limit were its plain size.
    is_noise = each(true, false)
    image = if is_noise { noise(256_000, 1) } else { copy "ab".repeat(128_000).bytes }
    _ = publish("team", image, "base 0x1000\n")
    request = "OFFER {sum(a.image)} {sum(table)} gzip\n"
    expect send("device", request) == "ERR missing"

    offer = send("next run", request)
    if is_noise {
      expect offer == whole_offer(image)
    } else {
      expect fetch_packed("next run", offer, "image", image, image) < 1_000
    }
  })
}

test "an update that began while its image couldn't be packed isn't stopped once it can" {
  with_server(() => {
    (older, table, newer) = publish_scattered_zeros()
    patch = send("plain", "OFFER {sum(older)} {sum(table)}\n")
    set_disk_fault(:full)
    expect fetch("device", send("device", "OFFER {sum(older)} gzip\n")) == table

    set_disk_fault(:ok)
    if each(true, false) { _ = send("blank", "OFFER {unknown} gzip\n") }
    expect send("device", "OFFER {sum(older)} {sum(table)} gzip\n") == patch

    // The update after that one counts the image as packed.
    offer = send("device", "OFFER {sum(older)} gzip\n")
    expect fetch_packed("device", offer, "image", newer, newer) < table.size
  })
}
