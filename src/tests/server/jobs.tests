// Making patches and packed copies, when the disk fails, many ask at once or the team publishes.
import gzip
import tasks
import server/scenarios { checkpoint, DiskFault, power_loss, set_disk_fault, start }
import /share/samples
import ../firmware
import ../helpers { noise, sum }
import ./callers {
  ask, bare_map, fetch, fetch_packed, is_plain, patched, publish, publish_line, publish_samples,
  publish_version, send, unknown, whole_offer, with_server,
}

with scenarios

// ## Patches

test "a patch keeps its name across a restart, so its download can go on" {
  with_server(() => {
    (first, second) = (publish_version(1), publish_version(2))
    offer = ask("before", first)
    power_loss()
    start([])
    expect patched("after", first, offer) == second
    expect ask("after", first) == offer
  })
}

test "the whole image is offered while there's no room to save a patch" {
  with_server(() => {
    (first, second) = (publish_version(1), publish_version(2))
    set_disk_fault(:full)
    expect ask("device", first) == whole_offer(second.bytes)
    set_disk_fault(:ok)
    expect patched("device", first, ask("device", first)) == second
  })
}

// Which of six older images each device has.
type Older = Size where it < 6
type Fleet = List<Older> where 1 <= it.size <= 24

fn numbered_image(number: Size) -> List<u8> { noise(200, 1) + noise(number, 2) }

fn numbered_request(number: Size) -> Text { "OFFER {sum(numbered_image(number))}\n" }

const latest_number = 7

// Returns the fleet's offers, and how many attempts at a patch failed. Work takes no time in a
// scene, so a slow save of someone else's patch keeps the devices waiting until all have asked.
fn ask_together(fleet: [Older], then: DiskFault) -> (List<Text>, Int) {
  for number in 0..=latest_number { _ = publish("team", numbered_image(number)) }
  set_disk_fault(:slow(5s))
  since = checkpoint()
  (_, offers, _) = tasks.all(
    () => send("someone else", numbered_request(6), 2m),
    () => {
      _ = tasks.sleep(1s)
      tasks.map_index(fleet.size, i => send("device {i}", numbered_request(fleet[i]), 2m))
    },
    () => {
      _ = tasks.sleep(2s)
      set_disk_fault(then)
    },
  )

  (offers, since.log_lines().count(line => line.contains("can't make a patch")))
}

test "a fleet that waits for a patch that can't be saved shares one attempt" {
  with_server(() => {
    (offers, failures) = ask_together(List.filled(20, Older(0)), :full)
    expect offers.all(offer => offer == whole_offer(numbered_image(latest_number)))
    expect failures == 1
  })
}

test "devices that ask together wait once for each patch, however many need it" (fleet: Fleet) {
  with_server(() => {
    // On the slow disk, there's only time for some of the patches before callers are told `busy`.
    is_full = each(true, false)
    (offers, failures) = ask_together(fleet, if is_full { :full } else { :slow(10s) })
    for i, offer in offers {
      expect offer == offers[fleet.find(fleet[i]) else panic("it's in the fleet")]
      if is_full { expect offer == whole_offer(numbered_image(latest_number)) }
    }

    expect failures == if is_full { Set.of(fleet).size } else { 0 }
  })
}

test "devices that ask while the team publishes leave no stale patch behind" {
  with_server(() => {
    (first, second) = (publish_version(1), publish_version(2))
    sample = samples.make(20, 3)
    expect send("team", publish_line(sample.image, sample.map)) == "READY"
    (offers, _) = simulate(
      only: [],
      () => tasks.all(
        () => tasks.map_index(3, i => ask("device-{i}", first)),
        () => send("team", concat([sample.image, sample.map])),
      ),
    )

    for offer in offers {
      expect offer.starts_with("DOWNLOAD patch ")
      expect offer.ends_with(sum(second.bytes)) or offer.ends_with(sum(sample.image))
    }

    expect patched("later", first, ask("later", first))?.bytes == sample.image
  })
}

// ## Packed copies

fn failed_packings(since: scenarios.Checkpoint) -> Int {
  since.log_lines().count(line => line.contains("so it counts as plain"))
}

test "a file isn't packed again after a restart, whether or not it shrank" {
  with_server(() => {
    _ = publish("team", each(copy "ab".repeat(500).bytes, noise(1_000, 1)))
    offer = send("before", "OFFER {unknown} gzip\n")
    power_loss()
    start([])
    set_disk_fault(:full, optional: true)  // Nothing should be written.
    since = checkpoint()
    _ = fetch("after", offer)
    expect send("after", "OFFER {unknown} gzip\n") == offer and failed_packings(since) == 0
  })
}

test "a file is offered plain while there's no room to save its packed copy" {
  with_server(() => {
    (a, b) = (firmware.a(), firmware.b())
    table = firmware.table_of(a)
    publish_samples([a, b])
    (has, kind) =
      each((unknown, "image"), (sum(a.image), "fields"), ("{sum(a.image)} {sum(table)}", "patch"))
    plain = send("plain", "OFFER {has}\n")

    set_disk_fault(:full)
    since = checkpoint()
    expect send("device", "OFFER {has} gzip\n") == plain and failed_packings(since) > 0
    set_disk_fault(:ok)
    _ = fetch_packed(
      "next run",
      send("next run", "OFFER {has} gzip\n"),
      kind,
      fetch("plain", plain),
      b.image,
    )
  })
}

test "the whole image is still packed if the patch can't be saved" {
  with_server(() => {
    (a, b) = (firmware.a(), firmware.b())
    publish_samples([a, b])
    whole = send("blank", "OFFER {unknown} gzip\n")
    set_disk_fault(:full)
    expect send("device", "OFFER {sum(a.image)} gzip\n") == whole and not is_plain(whole, "image")
  })
}

test "a caller that has waited too long for a packed copy gets the plain file" {
  with_server(() => {
    image = "ab".repeat(500)
    _ = publish("team", image)
    set_disk_fault(:slow(25s))
    since = checkpoint()
    expect send("device", "OFFER {unknown} gzip\n", 2m) == whole_offer(image)
    expect failed_packings(since) == 1
  })
}

test "a fleet shares one packed copy, and others are served while it's made" {
  with_server(() => {
    image = "ab".repeat(500)
    _ = publish("team", image)
    set_disk_fault(:slow(15s))  // There's no time for a second save.
    since = checkpoint()
    (offers, _) = tasks.all(
      () => tasks.map_index(20, i => send("device {i}", "OFFER {unknown} gzip\n", 2m)),
      () => {
        _ = tasks.sleep(1s)
        expect fetch("plain", send("plain", "OFFER {unknown}\n")) == image
      },
    )

    expect offers.all(offer => offer == offers[0]) and failed_packings(since) == 0
    _ = fetch_packed("device 0", offers[0], "image", image, image)
  })
}

test "devices that ask while the team publishes leave no stale packed copy behind" {
  with_server(() => {
    (first, second) = ("ab".repeat(500), "cd".repeat(500))
    _ = publish("team", first)
    expect send("team", publish_line(second)) == "READY"
    (offers, _) = simulate(
      only: [],
      () => tasks.all(
        () => tasks.map_index(3, i => send("device-{i}", "OFFER {unknown} gzip\n")),
        () => send("team", second + bare_map),
      ),
    )

    expect offers.all(offer => offer.ends_with(" gzip 1000"))
    expect send("late", "BLOCK image {sum(gzip.compress(first))} 0\n") == "ERR missing"
    _ = fetch_packed("later", send("later", "OFFER {unknown} gzip\n"), "image", second, second)
  })
}

// This runs many times, with a crash, a power loss or a failing disk at each write in turn.
test "whatever fails while a file is packed, no offer is refused and the copy is whole" {
  with_server(() => {
    image = noise(17_000, 1) + List.filled(1_000, u8(0))
    _ = publish("team", image)
    reply = simulate(() => send("device", "OFFER {unknown} gzip\n"))
    expect not reply.starts_with("ERR")
    power_loss()
    start([])
    _ = fetch_packed("later", send("later", "OFFER {unknown} gzip\n"), "image", image, image)
  })
}
