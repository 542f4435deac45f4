// What a device downloads, and which image it then runs.
import gzip
import tasks
import server/scenarios { CommandResult, host, kill, set_disk_fault, start }
import ../firmware
import ../helpers { sum }
import ./machines {
  downloads, publish, release, release_sample, running, slot, small_release, update, with_programs,
}

with scenarios

test "a blank device gets a whole image, then a field table and a patch, and then just patches" {
  with_programs(() => {
    first = release(1)
    expect downloads() == ["image"] and running() == first
    expect update() == CommandResult { exit_code: 0, stdout: "up to date\n" }

    second = release(2)
    expect downloads() == ["fields", "patch"] and running() == second
    expect slot("b") == first

    (_, fourth) = (release(3), release(4))
    expect downloads() == ["patch"] and running() == fourth
    expect slot("a") == second
  })
}

test "a device that was flashed at the factory is patched" {
  with_programs(() => {
    host("laptop").write_file("flash/a.bin", release(1))
    second = release(2)
    expect downloads() == ["fields", "patch"] and running() == second
  })
}

test "a device with a damaged image gets a whole one, and one with a damaged table a new table" {
  with_programs(() => {
    first = release(1)
    host("image").write_file("flash/a.bin", first[1..])
    host("table").write_file("flash/a.bin", first)
    host("table").write_file("flash/a.fields", "damaged")
    second = release(2)
    expect downloads("image") == ["image"] and running("image") == second
    expect downloads("table") == ["fields", "patch"] and running("table") == second
  })
}

// ## Packed downloads

// Returns how many bytes a line says were downloaded, of a file that was packed.
fn packed_size(line: Str, kind: Str, plain_size: Size) -> Int {
  size = (line.words().get(2) else "").to_int() else panic("no size in {line}")
  expect line == "downloaded {kind}: {size} bytes ({plain_size} unpacked)"
  size
}

test "a table and a patch that were saved plain are sent packed, and the device keeps them plain" {
  with_programs(() => {
    (a, b) = (firmware.a(), firmware.b())
    for sample in [a, b] { release_sample(sample) }
    request = "OFFER {sum(a.image)} {sum(firmware.table_of(a))}\n"
    offer = scenarios.write_bytes("old device", request, 10s).bytes().utf8_lossy()
    ["DOWNLOAD", "patch", _, digits, _] = offer.words().list() else panic("no plain patch")
    kill()
    start([])

    laptop = host("laptop")
    laptop.write_file("flash/a.bin", a.image)
    lines = update().stdout.lines().map(line => Text(line))
    expect packed_size(lines[0], "fields", 8_002) < 200
    expect packed_size(lines[1], "patch", digits.to_int() else panic("no size")) < 12_000
    expect laptop.read_file("flash/active") == "b\n" and slot("b") == b.image
    expect laptop.read_file_bytes("flash/a.fields") == firmware.table_of(a)
    expect laptop.read_file_bytes("flash/b.fields") == firmware.table_of(b)
  })
}

test "a packed download goes on across a restart of the server" {
  with_programs(() => {
    a = firmware.a()
    release_sample(a)
    expect downloads("another") == ["image"]

    // The server has saved its packed copy, so these are the laptop's writes, one for each block.
    cut_off = simulate(replay: "error(Disk.write_at, 4, failed(other))", () => update())
    expect cut_off.exit_code == 1 and running() is none
    kill()
    start([])

    expect update().stdout
      .lines()[0]
      .ends_with("(256000 unpacked), of which 49152 were kept from an earlier try")
    expect running() == a.image
  })
}

test "a blank device gets the plain image if the server has no room for a packed copy" {
  with_programs(() => {
    b = firmware.b()
    for sample in [firmware.a(), b] { release_sample(sample) }
    set_disk_fault(:full)
    result = update()
    expect result.exit_code == 0 and result.stdout.starts_with("downloaded image: 288000 bytes\n")
    expect running() == b.image
  })
}

// ## Races and failures

test "two updates at once on one device leave its old image in the spare slot" {
  with_programs(() => {
    first = release(1)
    host("laptop").write_file("flash/a.bin", first)
    second = release(2)
    fetched = simulate(only: [], () => tasks.map_index(2, _ => downloads().join(" ")))
    expect fetched.sorted() == ["", "fields patch"]
    expect running() == second and slot("a") == first
  })
}

fn bytes_downloaded(result: CommandResult) -> Int {
  result.stdout.lines().filter(line => line.starts_with("downloaded ")).sum(line => {
    (line.words().get(2) else "").to_int() else panic("no size in {line}")
  })
}

fn size_as_sent(image: [u8]) -> Size { min(image.size, gzip.compress(image).size) }

test "an update that the team overtakes takes no more than the image that it's for" {
  with_programs(() => {
    first = release(1)
    host("laptop").write_file("flash/a.bin", first)
    second = release(2)

    // This image is smaller than the device's field table.
    third = "unrelated"
    host("desk").write_file("image", third)
    host("desk").write_file("map", "base 0")

    // Each of the device's syncs takes a second, so the release comes between each pair of steps.
    host("laptop").set_disk_fault(:slow(1s))
    delay = 500ms + 1s * each(0..11)
    (result, _) = tasks.all(
      () => update(),
      () => {
        _ = tasks.sleep(delay)
        publish()
      },
    )

    if result.exit_code == 0 {
      expect running() == second or running() == third
      expect bytes_downloaded(result) <= size_as_sent(running() else [])
    } else {
      expect result.stderr == "error: the server refused: it no longer has that download\n"
      expect running() == first and bytes_downloaded(result) <= size_as_sent(second)
    }

    expect update().exit_code == 0 and running() == third
  })
}

// This runs many times, with a crash, a power loss, a failing disk or a lost connection at each
// step.
test "whatever fails, the device has its old image or the new one, and a retry finishes the job" {
  with_programs(() => {
    first = small_release(1)
    host("laptop").write_file("flash/a.bin", first)
    second = small_release(2)
    result = simulate(() => update())
    host("laptop").power_loss()

    expect slot("a") == first
    expect running() == second or (running() == first and result.exit_code != 0)
    host("laptop").start()
    expect update().exit_code == 0 and running() == second
  })
}

test "a device that says it's up to date still is after a power cut, whichever sync had failed" {
  with_programs(() => {
    host("laptop").write_file("flash/a.bin", small_release(1))
    second = small_release(2)
    host("laptop").set_disk_fault(:error_after(each(0..22)))
    _ = update()
    host("laptop").set_disk_fault(:ok)

    expect update().exit_code == 0
    host("laptop").power_loss()
    expect running() == second
  })
}
