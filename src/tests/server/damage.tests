// What the server confirms and offers once the disk has damaged its store.
import codec
import random
import sim
import server/scenarios { checkpoint, close, main_host, power_loss, start, wait }
import /share/maps
import /share/patches
import /share/samples { Sample }
import ../firmware
import ../helpers { noise, sum, with_bit_flipped }
import ./callers {
  bare_map, Caller, fetch, publish, publish_samples, Run, send, unknown, whole_offer, with_server,
}

with scenarios

// Waits until the store has moved what it has saved from its log to a table's file.
fn settle() { wait(10h, jumps: 10) }

// Changes one byte of the store's copy of a file.
fn damage_on_disk(file: [u8]) {
  middle = file[file.size / 2..][..16]
  damaged = main_host().edit_disk(disk => {
    for _, edit contents in disk.files {
      at = contents.find_bytes(middle) else continue
      contents = with_bit_flipped(contents, at)
      return true
    }

    false
  })

  expect damaged
}

// Damages a file while the server is off.
fn damage_saved(file: [u8]) {
  sim.allow_panics(1)  // The store ends a damaged read with one, and turns that into a failure.
  settle()
  power_loss()
  damage_on_disk(file)
  start([])
}

// A release's image, map and field table. Each is large and random enough for the store to keep it
// apart from the others, and uncompressed.
fn scattered_release(seed: Int) -> (List<u8>, Text, List<u8>) {
  var rng = random.new(seed), map = "", at = 0
  for _ in 0..6_000 {
    map.add("rel8 {at}\n")
    at += 1 + rng.below(15)
  }

  (image, comment) = (rng.bytes(at), codec.base64(rng.bytes(map.size)))
  map = "{bare_map}#{comment}\n{map}"
  (image, map, maps.parse(image, map).image.field_table())
}

// ## Publishing

test "a rollback to an image that the disk has damaged isn't confirmed" {
  with_server(() => {
    (first, second) = (noise(40_000, 1), noise(40_000, 2))
    for image in [first, second] { _ = publish("setup", image) }
    damage_saved(first)
    expect publish("team", first) == "ERR down"
    expect fetch("device", send("device", "OFFER {unknown}\n")) == second
  })
}

test "whatever the disk has damaged, a release is confirmed exactly if all of it can be read" {
  with_server(() => {
    (unrelated, older, latest) = (scattered_release(1), scattered_release(2), scattered_release(3))
    for (image, map, _) in [unrelated, older, latest] { _ = publish("setup", image, map) }

    // The team may send the latest release again, or roll back, with or without a new map.
    (image, map, table) = each(older, latest)
    new_map = each(map, "{map}# a comment\n")
    damaged = each(image, copy map.bytes, table, unrelated.0)
    damage_saved(damaged)

    reply = publish("team", image, new_map)
    offer = send("device", "OFFER {unknown}\n")
    if damaged == image or damaged == new_map.bytes or damaged == table {
      expect reply == "ERR down" and offer == whole_offer(latest.0)
    } else {
      expect reply == "PUBLISHED {sum(image)}" and fetch("device", offer) == image
      expect fetch("device", "DOWNLOAD fields {sum(table)} {table.size} -") == table
    }
  })
}

// ## Updates

// Two releases whose image, table and patch all shrink under gzip, but not under the store's own
// compression, so that each file can be found on the disk.
fn close_releases() -> (Sample, Sample) {
  (bytes, map, _) = scattered_release(1)
  older = bytes.map(byte => byte % 64)
  var rng = random.new(2), newer = copy older, at = 0
  while at < newer.size {
    newer[at] ^= 1
    at += 1 + rng.below(60)
  }

  (Sample { image: older, map }, Sample { image: newer, map })
}

type Holding = nothing | image | image_and_table

fn Holding.caller(self, older: Sample, says_gzip: Bool) -> Caller {
  match self {
    :nothing => Caller { says_gzip }
    :image => Caller { image: older.image, says_gzip }
    :image_and_table => Caller { image: older.image, table: firmware.table_of(older), says_gzip }
  }
}

// Runs one update on a new connection, and returns the kinds of file that it took, or none if it
// was refused. It has to end with exactly the `latest` image.
fn kinds_taken(caller: Caller, older: Sample, latest: Sample) -> Text? {
  _ = send("caller", "")  // This opens the connection, if it's the first update.
  close("caller")
  Run { downloads, was_refused } = caller.update("caller")
  table = firmware.table_of(older)
  expect downloads.all(file => file.kind != "fields" or file.plain == table)
  if was_refused { return none }

  kinds = downloads.map(file => file.kind).join(" ")
  last = downloads.last()?.plain else panic("nothing was offered")
  if kinds == "image" {
    expect last == latest.image
  } else {
    expect patches.apply_on_device(older.image, table, last)?.image == latest.image
  }

  kinds
}

test "a device that lacks a damaged field table gets the whole image, and one that has it a patch" {
  with_server(() => {
    (older, latest) = close_releases()
    publish_samples([older, latest])
    damage_saved(firmware.table_of(older))
    sim.allow_panics(10)

    says_gzip = each(true, false)
    expect kinds_taken(Holding.image.caller(older, says_gzip), older, latest) == "image"
    expect kinds_taken(Holding.image_and_table.caller(older, says_gzip), older, latest) == "patch"
  })
}

test "a damaged patch or packed copy is logged, and the update does without it" {
  with_server(() => {
    (older, latest) = close_releases()
    publish_samples([older, latest])
    with_table = "{sum(older.image)} {sum(firmware.table_of(older))}"
    (words, caller, kinds) = each(
      ("{unknown} gzip", Holding.nothing.caller(older, says_gzip: true), "image"),
      ("{sum(older.image)} gzip", Holding.image.caller(older, says_gzip: true), "fields patch"),
      ("{with_table} gzip", Holding.image_and_table.caller(older, says_gzip: true), "patch"),
      ("{with_table} gzip", Holding.image.caller(older, says_gzip: true), "fields patch"),
      (with_table, Holding.image_and_table.caller(older, says_gzip: false), "image"),
      (with_table, Holding.image.caller(older, says_gzip: false), "image"),
    )
    offer = send("before", "OFFER {words}\n")
    expect offer.contains(" gzip ") == caller.says_gzip
    damaged = fetch("before", offer)
    damage_saved(damaged)
    sim.allow_panics(10)

    since = checkpoint()
    for _ in 0..2 { expect kinds_taken(caller, older, latest) == kinds }
    expect since.was_logged(sum(damaged))
  })
}

fn all_callers(older: Sample) -> List<Caller> {
  Holding.all.flat_map(has => [true, false].map(says_gzip => has.caller(older, says_gzip)))
}

// When the damage comes. Before the first offers there's no patch and no packed copy.
type Timing = before_offers | while_off | while_running

// The store keeps small files together, so one bit may damage several.
test "wherever the disk flips a bit, devices get the latest image if that's sound" {
  set_time_limit(120s)
  with_server(() => {
    (older, latest) = (samples.make(60, 1), samples.make(60, 19))
    publish_samples([older, latest])
    (timing, place) = (each(Timing.all), each(0..24))
    var rng = random.new(place), devices = all_callers(older)
    rng.shuffle(edit devices)
    if timing is not :before_offers {
      for caller in devices { expect kinds_taken(caller, older, latest) is not none }
    }

    settle()
    if timing is not :while_running { power_loss() }
    main_host().edit_disk(disk => {
      tables = disk.files.keys().filter(name => name.ends_with(".table"))
      largest = tables.max_by(name => disk.files.get(name)?.size else 0) else panic("no table")
      edit contents = disk.files.get(largest) else panic("it's listed")
      contents = with_bit_flipped(contents, contents.size * (2 * place + 1) / 48)
    })

    sim.allow_panics(100)
    if timing is not :while_running { start([]) }

    // Only the run that first meets the damage may fail.
    failures = (devices + devices).count(caller => kinds_taken(caller, older, latest) is none)
    expect failures <= 1 or Caller {}.update("caller").was_refused
  })
}
