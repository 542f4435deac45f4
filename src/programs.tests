// These tests run the server and its callers together, each on a simulated machine.
import file_details
import gzip
import io
import shlex
import tasks
import server/scenarios { CommandResult, host, kill, set_disk_fault, start }
import /share/maps
import /share/samples { Sample }
import ./device/main as device
import ./main as server
import ./team/main as team
import ./tests/firmware
import ./tests/helpers { noise, sum, token, with_bit_flipped }

with scenarios

fn with_programs(scene: fn()) { with_token_known(token, scene) }

fn with_token_known(known: Str, scene: fn()) {
  scenarios.run(
    server.main,
    settings: ["--listen", "0.0.0.0:8090", "TOKENS=team:{known}"],
    other_programs: name => if name == "team" { team.main() } else { device.main() },
    scene,
  )
}

fn run_team(arguments: Str) -> CommandResult {
  host("desk").run_command(arguments, program: "team")
}

fn publish(with_token: Str = token) -> CommandResult {
  run_team("TOKEN={shlex.join([with_token])} publish image map --server server:8090")
}

const few_functions = 8

// Has the team make up a version of the sample, in its files `image` and `map`.
fn write_sample(version: Int, function_count: Int) {
  expect run_team("sample image map --functions {function_count} --release {version}").exit_code
    == 0
}

// Publishes a version of the sample, and returns its image.
fn release(version: Int, function_count: Int = 20) -> List<u8> {
  write_sample(version, function_count)
  image = host("desk").read_file_bytes("image") else panic("no image")
  expect publish() == CommandResult { exit_code: 0, stdout: "published {sum(image)}\n" }
  image
}

// This is quicker, for tests that run many times.
fn small_release(version: Int) -> List<u8> { release(version, few_functions) }

test "the team makes up firmware and publishes it" {
  with_programs(() => { expect release(1) != release(2) })
}

test "the team is told why an image wasn't published" {
  with_programs(() => {
    (with_token, image, map, message) = each(
      ("guess", "abc", "base 0", "the server refused: the token is wrong"),
      (token, "", "base 0", "the image is empty"),
      (
        token,
        "abc",
        "base 0\nabs32 0",
        "line 2 of the map: this is empty, or isn't inside the image",
      ),
    )
    host("desk").write_file("image", image)
    host("desk").write_file("map", map)
    expect publish(with_token) == CommandResult { exit_code: 1, stderr: "error: {message}\n" }
  })
}

fn bad_token(problem: Str) -> CommandResult {
  CommandResult { exit_code: 2, stderr: "error: TOKEN: it has {problem}\n" }
}

test "the team is told what's wrong with a token that can't be sent, even with no server" {
  with_programs(() => {
    write_sample(1, few_functions)
    kill()
    expect publish("correct horse battery staple") == bad_token("white space")
    expect publish("x".repeat(801)) == bad_token("over 800 bytes")
  })
}

test "the team is told if TOKEN is unset or empty" {
  with_programs(() => {
    write_sample(1, few_functions)
    expect run_team("{each("", "TOKEN= ")}publish image map --server server:8090")
      == CommandResult { exit_code: 2, stderr: "error: TOKEN: it isn't set\n" }
  })
}

test "a token of 800 letters publishes" {
  with_token_known("x".repeat(800), () => {
    write_sample(1, few_functions)
    expect publish("x".repeat(800)).exit_code == 0
  })
}

test "any token is either understood by the server, or refused with the reason" (ending: Text) {
  with_programs(() => {
    write_sample(1, few_functions)

    // No variable can hold a NUL.
    guess = each("x", "x".repeat(799), "é".repeat(400), "x".repeat(900))
      + each("", " ", "\t", "\n", "\r")
      + ending.replace("\0", "")
    expected = if guess.char_list().any(char => char.is_space()) {
      bad_token("white space")
    } else if guess.size > 800 {
      bad_token("over 800 bytes")
    } else {
      CommandResult { exit_code: 1, stderr: "error: the server refused: the token is wrong\n" }
    }

    expect publish(guess) == expected
  })
}

// ## Devices

fn update(machine: Str = "laptop") -> CommandResult {
  host(machine).run_command("flash --server server:8090", program: "device")
}

// Updates the device, and returns the kinds of file that it downloaded.
fn downloads(machine: Str = "laptop") -> List<Text> {
  result = update(machine)
  expect result.exit_code == 0 and result.stderr == ""
  kinds_downloaded(result)
}

fn kinds_downloaded(result: CommandResult) -> List<Text> {
  result.stdout.lines().filter_map(line => Text((try line.strip_prefix("downloaded ")).cut(':').0))
}

fn slot(name: Str, machine: Str = "laptop") -> List<u8>? {
  host(machine).read_file_bytes("flash/{name}.bin")
}

// The image that the device would start from.
fn running(machine: Str = "laptop") -> List<u8>? {
  slot((host(machine).read_file("flash/active") else "a").trim(), machine)
}

test "a blank device gets a whole image, then a field table and a patch, and then just patches" {
  with_programs(() => {
    first = release(1)
    expect downloads() == ["image"] and running() == first
    expect update() == CommandResult { exit_code: 0, stdout: "up to date\n" }

    second = release(2)
    expect downloads() == ["fields", "patch"] and running() == second
    expect slot("b") == first

    (_, fourth) = (release(3), release(4))
    expect downloads() == ["patch"] and running() == fourth
    expect slot("a") == second
  })
}

test "a device that was flashed at the factory is patched" {
  with_programs(() => {
    host("laptop").write_file("flash/a.bin", release(1))
    second = release(2)
    expect downloads() == ["fields", "patch"] and running() == second
  })
}

test "a device with a damaged image gets a whole one, and one with a damaged table a new table" {
  with_programs(() => {
    first = release(1)
    host("image").write_file("flash/a.bin", first[1..])
    host("table").write_file("flash/a.bin", first)
    host("table").write_file("flash/a.fields", "damaged")
    second = release(2)
    expect downloads("image") == ["image"] and running("image") == second
    expect downloads("table") == ["fields", "patch"] and running("table") == second
  })
}

test "a device that can't tell which slot is active writes neither" {
  with_programs(() => {
    _ = release(1)
    host("laptop").write_file("flash/active", "c")
    expect update().exit_code == 1 and slot("a") is none and slot("b") is none
  })
}

test "two updates at once on one device leave its old image in the spare slot" {
  with_programs(() => {
    first = release(1)
    host("laptop").write_file("flash/a.bin", first)
    second = release(2)
    fetched = simulate(only: [], () => tasks.map_index(2, _ => downloads().join(" ")))
    expect fetched.sorted() == ["", "fields patch"]
    expect running() == second and slot("a") == first
  })
}

const flash_files: List<Text> = [
  "a.bin", "b.bin", "a.fields", "b.fields", "a.history", "b.history", "active", "download",
]

test "whichever two of a device's files are linked, an update leaves the active slot alone" {
  with_programs(() => {
    (first, second) = (small_release(1), small_release(2))
    (link, target, is_hard) = (each(flash_files), each(flash_files), each(true, false))
    if link == target or [link, target].sorted() == ["a.bin", "active"] { return }

    // If one of the two is the active slot or names it, both have its contents.
    laptop = host("laptop")
    laptop.write_file("flash/a.bin", first)
    laptop.write_file("flash/active", "a\n")
    laptop.run_function(() => {
      flash = io.Folder.open_to_edit("flash")
      if flash.exists(link) { flash.rename(link, target) }
      if not flash.exists(target) { flash.save(target, "") }
      if is_hard {
        file_details.make_hard_link_in(flash, target, link)
      } else {
        file_details.make_symlink_below(flash, link, target)
      }
    })

    // A symbolic link may stop the update, but a file's second name doesn't.
    result = update()
    expect laptop.run_function(() => io.read("flash/a.bin")) == first
    if result.exit_code == 0 {
      expect running() == second
    } else {
      expect not is_hard and laptop.run_function(() => io.read("flash/active")) == "a\n"
    }
  })
}

fn bytes_downloaded(result: CommandResult) -> Int {
  result.stdout.lines().filter(line => line.starts_with("downloaded ")).sum(line => {
    (line.words().get(2) else "").to_int() else panic("no size in {line}")
  })
}

fn size_as_sent(image: [u8]) -> Size { min(image.size, gzip.compress(image).size) }

test "an update that the team overtakes takes no more than the image that it's for" {
  with_programs(() => {
    first = release(1)
    host("laptop").write_file("flash/a.bin", first)
    second = release(2)

    // This image is smaller than the device's field table.
    third = "unrelated"
    host("desk").write_file("image", third)
    host("desk").write_file("map", "base 0")

    // Each of the device's syncs takes a second, so the release comes between each pair of steps.
    host("laptop").set_disk_fault(:slow(1s))
    delay = 500ms + 1s * each(0..11)
    (result, _) = tasks.all(
      () => update(),
      () => {
        _ = tasks.sleep(delay)
        publish()
      },
    )

    if result.exit_code == 0 {
      expect running() == second or running() == third
      expect bytes_downloaded(result) <= size_as_sent(running() else [])
    } else {
      expect result.stderr == "error: the server refused: it no longer has that download\n"
      expect running() == first and bytes_downloaded(result) <= size_as_sent(second)
    }

    expect update().exit_code == 0 and running() == third
  })
}

// This runs many times, with a crash, a power loss, a failing disk or a lost connection at each
// step.
test "whatever fails, the device has its old image or the new one, and a retry finishes the job" {
  with_programs(() => {
    first = small_release(1)
    host("laptop").write_file("flash/a.bin", first)
    second = small_release(2)
    result = simulate(() => update())
    host("laptop").power_loss()

    expect slot("a") == first
    expect running() == second or (running() == first and result.exit_code != 0)
    host("laptop").start()
    expect update().exit_code == 0 and running() == second
  })
}

test "a device that says it's up to date still is after a power cut, whichever sync had failed" {
  with_programs(() => {
    host("laptop").write_file("flash/a.bin", small_release(1))
    second = small_release(2)
    host("laptop").set_disk_fault(:error_after(each(0..22)))
    _ = update()
    host("laptop").set_disk_fault(:ok)

    expect update().exit_code == 0
    host("laptop").power_loss()
    expect running() == second
  })
}

// ## Packed downloads

fn release_sample(sample: Sample) {
  host("desk").write_file("image", sample.image)
  host("desk").write_file("map", sample.map)
  expect publish().exit_code == 0
}

// Returns how many bytes a line says were downloaded, of a file that was packed.
fn packed_size(line: Str, kind: Str, plain_size: Size) -> Int {
  size = (line.words().get(2) else "").to_int() else panic("no size in {line}")
  expect line == "downloaded {kind}: {size} bytes ({plain_size} unpacked)"
  size
}

test "a table and a patch that were saved plain are sent packed, and the device keeps them plain" {
  with_programs(() => {
    (a, b) = (firmware.a(), firmware.b())
    for sample in [a, b] { release_sample(sample) }
    request = "OFFER {sum(a.image)} {sum(firmware.table_of(a))}\n"
    offer = scenarios.write_bytes("old device", request, 10s).bytes().utf8_lossy()
    ["DOWNLOAD", "patch", _, digits, _] = offer.words().list() else panic("no plain patch")
    kill()
    start([])

    laptop = host("laptop")
    laptop.write_file("flash/a.bin", a.image)
    lines = update().stdout.lines().map(line => Text(line))
    expect packed_size(lines[0], "fields", 8_002) < 200
    expect packed_size(lines[1], "patch", digits.to_int() else panic("no size")) < 12_000
    expect laptop.read_file("flash/active") == "b\n" and slot("b") == b.image
    expect laptop.read_file_bytes("flash/a.fields") == firmware.table_of(a)
    expect laptop.read_file_bytes("flash/b.fields") == firmware.table_of(b)
  })
}

test "a packed download goes on across a restart of the server" {
  with_programs(() => {
    a = firmware.a()
    release_sample(a)
    expect downloads("another") == ["image"]

    // The server has saved its packed copy, so these are the laptop's writes, one for each block.
    cut_off = simulate(replay: "error(Disk.write_at, 4, failed(other))", () => update())
    expect cut_off.exit_code == 1 and running() is none
    kill()
    start([])

    expect update().stdout
      .lines()[0]
      .ends_with("(256000 unpacked), of which 49152 were kept from an earlier try")
    expect running() == a.image
  })
}

test "a blank device gets the plain image if the server has no room for a packed copy" {
  with_programs(() => {
    b = firmware.b()
    for sample in [firmware.a(), b] { release_sample(sample) }
    set_disk_fault(:full)
    result = update()
    expect result.exit_code == 0 and result.stdout.starts_with("downloaded image: 288000 bytes\n")
    expect running() == b.image
  })
}

// ## Files that a device can't read

// Publishes two releases, and leaves the laptop running the older from slot a, with its table.
fn two_releases() -> (List<u8>, List<u8>) {
  first = small_release(1)
  map = host("desk").read_file_bytes("map") else panic("no map")
  host("laptop").write_file("flash/a.bin", first)
  host("laptop").write_file("flash/a.fields", maps.parse(first, map).image.field_table())
  host("laptop").write_file("flash/active", "a\n")
  (first, small_release(2))
}

// The device reads `active`, its image and its table, and then reads back the spare slot.
fn update_with_failing_read(number: Int) -> CommandResult {
  simulate(replay: "error(Fs.read, {number}, failed(other))", () => update())
}

fn names(result: CommandResult, file: Str) -> Bool { result.stderr.contains("flash/{file}\"") }

test "a device that can't read its field table gets the table and the patch" {
  with_programs(() => {
    (first, second) = two_releases()
    result = update_with_failing_read(3)
    expect result.exit_code == 0 and names(result, "a.fields")
    expect kinds_downloaded(result) == ["fields", "patch"]
    expect running() == second and slot("b") == second and slot("a") == first
  })
}

test "a device with a folder in its image's place gets the whole image" {
  with_programs(() => {
    (_, second) = two_releases()
    laptop = host("laptop")
    remove("a.bin")
    laptop.write_file("flash/a.bin/inside", "kept")

    result = update()
    expect result.exit_code == 0 and names(result, "a.bin")
    expect kinds_downloaded(result) == ["image"] and running() == second and slot("b") == second
    expect laptop.run_function(() => io.list_names("flash/a.bin")) == ["inside"]
    expect laptop.read_file("flash/a.bin/inside") == "kept"
    expect update() == CommandResult { exit_code: 0, stdout: "up to date\n" }
  })
}

test "a device that can't read `active` writes neither slot" {
  with_programs(() => {
    (first, _) = two_releases()
    result = update_with_failing_read(1)
    expect result.exit_code == 1 and names(result, "active")
    expect slot("a") == first and slot("b") is none
  })
}

test "an update stops if the active image or its table is a symbolic link" {
  with_programs(() => {
    (first, _) = two_releases()
    link = each("a.bin", "a.fields")
    host("laptop").write_file("flash/b.bin", first)
    host("laptop").run_function(() => {
      flash = io.Folder.open_to_edit("flash")
      flash.remove(link)
      file_details.make_symlink_below(flash, link, "b.bin")
    })

    result = update()
    expect result.exit_code == 1 and names(result, link) and slot("b") == first
  })
}

type Obstacle = no_access | write_only | folder | pipe

// Keeps the laptop from reading one of its files.
fn obstruct(file: Str, obstacle: Obstacle) {
  path: Path = "flash/{file}"
  host("laptop").run_function(() => {
    if obstacle is :folder | :pipe { io.remove(path) }
    match obstacle {
      :no_access => file_details.chmod(path, 0)
      :write_only => file_details.chmod(path, 0o200)
      :folder => io.make_folders("flash/{file}/inside")
      :pipe => file_details.make_pipe(path, 0o600)
    }
  })
}

// This changes if the file is written or replaced.
fn stat(file: Str) -> io.Stat? { host("laptop").run_function(() => io.stat("flash/{file}")) }

test "whatever keeps a device from its image or its table, it updates as one that lacks them" {
  with_programs(() => {
    (_, second) = two_releases()
    (unreadable, obstacle) = (each("a.bin", "a.fields", "a.bin a.fields"), each(Obstacle.all))
    for file in ["a.bin", "a.fields"] {
      if unreadable.contains(file) {
        obstruct(file, obstacle)
      } else {
        contents = host("laptop").read_file_bytes("flash/{file}") else panic("no {file}")
        host("lacking").write_file("flash/{file}", contents)
      }
    }

    before = (stat("a.bin"), stat("a.fields"))
    result = update()
    expect result.exit_code == 0 and result.stdout == update("lacking").stdout
    expect flash_files.filter(file => names(result, file)).join(" ") == unreadable
    expect running() == second and (stat("a.bin"), stat("a.fields")) == before
    expect stat("download") is none and stat("download.fields") is none
    expect update() == CommandResult { exit_code: 0, stdout: "up to date\n" }
  })
}

test "whichever read fails, an update only stops if it was of `active` or of the new image" {
  with_programs(() => {
    (first, second) = two_releases()
    (number, file) = each((1, "active"), (2, "a.bin"), (3, "a.fields"), (4, "b.bin"))
    result = update_with_failing_read(number)
    stops = file is "active" | "b.bin"
    expect result.exit_code == Int(stops) and names(result, file) and slot("a") == first
    expect running() == if stops { first } else { second }
  })
}

test "an update stops at a file that it can't write" {
  with_programs(() => {
    (first, _) = two_releases()
    file = each("a.fields", "b.bin", "b.fields", "b.history", "download")
    host("laptop").write_file("flash/{file}", "stale")
    host("laptop").run_function(() => file_details.chmod("flash/{file}", 0o400))
    result = update()
    expect result.exit_code == 1 and names(result, file) and running() == first
  })
}

test "whatever else fails, a device that can't read a file never writes its active image" {
  set_time_limit(120s)
  with_programs(() => {
    (_, second) = two_releases()
    obstruct(each("a.bin", "a.fields"), :write_only)
    before = stat("a.bin")
    result = simulate(() => update())

    expect stat("a.bin") == before
    has_switched = host("laptop").read_file("flash/active") != "a\n"
    expect if has_switched { running() == second } else { result.exit_code != 0 }
    expect update().exit_code == 0 and running() == second
  })
}

// ## Going back

test "an update saves the checksums of the image that it installs and of any that it leaves" {
  with_programs(() => {
    first = release(1)
    _ = downloads()
    expect host("laptop").read_file("flash/b.history") == "{sum(first)} checked\n"

    second = release(2)
    _ = downloads()
    expect host("laptop").read_file("flash/a.history") == "{sum(second)} {sum(first)} checked\n"
  })
}

fn go_back(options: Str = "") -> CommandResult {
  host("laptop").run_command("flash --back{options}", program: "device")
}

fn switched(name: Str, image: [u8]) -> CommandResult {
  CommandResult { exit_code: 0, stdout: "slot {name} is now active, with {sum(image)}\n" }
}

fn refused() -> CommandResult {
  stderr = "error: can't go back, since the device has no checked image to go back to\n"
  CommandResult { exit_code: 1, stderr }
}

// Takes the blank laptop through two releases. It then runs the second from slot a.
fn updated_twice() -> (List<u8>, List<u8>) {
  first = small_release(1)
  _ = downloads()
  second = small_release(2)
  _ = downloads()
  (first, second)
}

fn images_and_tables() -> List<List<u8>?> {
  ["a.bin", "b.bin", "a.fields", "b.fields"].map(file => {
    host("laptop").read_file_bytes("flash/{file}")
  })
}

test "a device goes back without a server, and keeps its images and tables" {
  with_programs(() => {
    (first, _) = updated_twice()
    before = images_and_tables()
    kill()
    expect go_back(each("", " --server 127.0.0.1:1", " --server nonsense")) == switched("b", first)
    expect host("laptop").read_file("flash/active") == "b\n" and images_and_tables() == before
  })
}

test "going back again returns to the image that was left" {
  with_programs(() => {
    (first, second) = updated_twice()
    expect go_back() == switched("b", first)
    expect go_back() == switched("a", second) and running() == second
    expect go_back() == switched("b", first) and running() == first
  })
}

test "after going back, a device is patched to the latest, even if that's the image that it left" {
  with_programs(() => {
    (first, second) = updated_twice()
    _ = go_back()
    latest = if each(true, false) { small_release(3) } else { second }
    expect downloads() == ["patch"] and running() == latest and slot("a") == latest
    expect go_back() == switched("b", first)
  })
}

test "a device that was found to be up to date can still go back" {
  with_programs(() => {
    (first, _) = updated_twice()
    expect update().stdout == "up to date\n"
    expect go_back() == switched("b", first)
  })
}

test "a device from the factory can go back once it has been patched, but not after a whole image" {
  with_programs(() => {
    published = release(1)
    first = each(published, copy "never published".bytes)
    host("laptop").write_file("flash/a.bin", first)
    expect go_back() == refused() and running() == first

    second = release(2)
    expect update().exit_code == 0 and slot("b") == second
    expect go_back() == if first == published { switched("a", first) } else { refused() }
  })
}

test "a blank device can't go back, even after its first update" {
  with_programs(() => {
    missing = go_back()
    expect missing.exit_code == 1 and missing.stdout == "" and missing.stderr.contains("flash")
    expect host("laptop").run_function(() => io.stat("flash")) is none

    host("laptop").run_function(() => io.make_folders("flash"))
    expect go_back() == refused()

    if each(true, false) { host("laptop").write_file("flash/a.bin", "") }
    first = release(1)
    _ = downloads()
    expect go_back() == refused() and running() == first
  })
}

test "without --back, a device needs a server's address" {
  with_programs(() => {
    (arguments, problem) = each(
      ("flash", "is needed"),
      ("flash --server nonsense", "has to be HOST:PORT, with both parts"),
    )
    expect host("laptop").run_command(arguments, program: "device")
      == CommandResult { exit_code: 2, stderr: "error: --server {problem}\n" }
  })
}

test "whatever fails, going back leaves both images whole, and its exit code says which one runs" {
  with_programs(() => {
    (first, second) = updated_twice()
    before = images_and_tables()
    result = simulate(() => go_back())
    if each(true, false) {
      host("laptop").power_loss()
      host("laptop").start()
    }

    expect images_and_tables() == before
    if result.exit_code == 0 {
      if Stdout.write_unbuffered.calls.any(call => call.result is :failed(_)) {
        expect result.stdout == "" and result.stderr.starts_with("couldn't print")
      } else {
        expect result == switched("b", first)
      }

      expect running() == first
    } else if result.exit_code == 1 and not result.stderr.contains("either slot may be active") {
      expect result.stdout == "" and running() == second
    }

    // Wherever it stopped, the way to the other image is still open.
    has_switched = running() == first
    expect go_back() == if has_switched { switched("a", second) } else { switched("b", first) }
  })
}

fn has_a_sync_failed() -> Bool {
  Disk.sync_yielding.calls.any(call => call.result is :failed(_))
}

test "a device that meets one failed sync as it goes back stays on its slot" {
  with_programs(() => {
    (first, second) = updated_twice()

    // It syncs its folder, and then a file and the folder for each of the history and `active`.
    host("laptop").set_disk_fault(:error_after(each(0..5)))
    (result, _) = tasks.all(
      () => go_back(),
      () => {
        while not has_a_sync_failed() { _ = tasks.sleep(100us) }
        host("laptop").set_disk_fault(:ok)
      },
    )

    expect result.exit_code == 1 and not result.stderr.contains("either slot may be active")
    expect result.stdout == "" and running() == second
    expect go_back() == switched("b", first)
  })
}

test "a device whose disk goes on failing says if it can't tell which slot it will start from" {
  with_programs(() => {
    (_, second) = updated_twice()
    syncs = each(0..5)
    host("laptop").set_disk_fault(:error_after(syncs))
    result = go_back()
    expect result.exit_code == 1 and result.stdout == ""
    expect result.stderr.contains("either slot may be active") == (syncs == 4)
    if syncs < 4 { expect running() == second }
  })
}

test "a device doesn't go back to an image that's damaged, gone or can't be read" {
  with_programs(() => {
    (first, second) = updated_twice()
    laptop = host("laptop")
    if each(true, false) {
      laptop.write_file("flash/b.bin", each(first[1..], first[..0], second[..]))
      expect go_back() == refused()
    } else {
      if each(true, false) { obstruct("b.bin", each(Obstacle.all)) } else { remove("b.bin") }

      result = go_back()
      expect result.exit_code == 1 and result.stdout == "" and names(result, "b.bin")
    }

    expect running() == second
  })
}

test "a device can leave an image that was damaged while it ran, and doesn't return to it" {
  with_programs(() => {
    (first, second) = updated_twice()
    host("laptop").write_file("flash/a.bin", second[1..])
    if each(true, false) { expect go_back() == switched("b", first) } else { _ = downloads() }
    expect go_back() == refused()
  })
}

test "a device that's reached through a link can leave an image that it can't read" {
  with_programs(() => {
    laptop = host("laptop")
    laptop.run_function(() => {
      io.make_folders("flash")
      file_details.make_symlink("flash", "link")
    })

    first = release(1)
    expect laptop.run_command("link --server server:8090", program: "device").exit_code == 0
    second = release(2)
    expect laptop.run_command("link --server server:8090", program: "device").exit_code == 0
    expect laptop.read_file("flash/active") == "a\n" and running() == second

    obstruct("a.bin", :folder)
    expect laptop.run_command("link --back", program: "device") == switched("b", first)
    again = laptop.run_command("link --back", program: "device")
    expect again.exit_code == 1 and again.stderr.contains("a.bin") and running() == first
  })
}

test "a device goes back to a damaged image once that has been put right" {
  with_programs(() => {
    (_, second) = updated_twice()
    host("laptop").write_file("flash/a.bin", second[1..])
    expect downloads() == ["image"] and go_back() == refused()
    host("laptop").write_file("flash/a.bin", second)
    expect go_back() == switched("a", second)
  })
}

test "a device goes back to an image that it couldn't read when it left it" {
  with_programs(() => {
    (_, second) = updated_twice()
    _ = small_release(3)
    expect kinds_downloaded(update_with_failing_read(2)) == ["image"]
    expect go_back() == switched("a", second)
  })
}

test "a device goes back to a published image that was put in its active slot by hand" {
  with_programs(() => {
    (first, _) = updated_twice()
    host("laptop").write_file("flash/a.bin", first)
    expect downloads() == ["fields", "patch"]
    expect go_back() == switched("a", first)
  })
}

fn damage(file: Str) {
  contents = host("laptop").read_file_bytes("flash/{file}") else panic("no {file}")
  host("laptop").write_file("flash/{file}", with_bit_flipped(contents, 100))
}

fn remove(file: Str) { host("laptop").run_function(() => io.remove("flash/{file}")) }

// Publishes an image that no other can be patched to.
fn release_noise(seed: Int = 1) -> List<u8> {
  image = noise(5_000, seed)
  release_sample(Sample { image, map: "base 0" })
  image
}

// A program without --back never kept one.
test "a device without its history goes back only after an update, to an image that it patched" {
  with_programs(() => {
    (_, second) = updated_twice()
    match each("removed", "garbled", "cut short", "never kept") {
      "removed" => remove("a.history")
      "garbled" => host("laptop").write_file("flash/a.history", "damaged")
      "cut short" => host("laptop").write_file("flash/a.history", sum(second)[..30])
      else => for file in ["a.history", "b.history"] { remove(file) }
    }

    expect go_back() == refused() and running() == second
    third = small_release(3)
    if each(true, false) {
      damage("a.bin")
      expect downloads() == ["image"]
      expect go_back() == refused() and running() == third
    } else {
      expect downloads() == ["patch"] and running() == third
      expect go_back() == switched("a", second)
    }
  })
}

test "a device doesn't go back to a factory image that was erased or cut short" {
  with_programs(() => {
    (first, third) = (release(1), release(3))
    host("laptop")
      .write_file("flash/a.bin", each(List.filled(4_096, u8(0xff)), copy first[..1_000]))
    expect downloads() == ["image"]
    expect go_back() == refused() and running() == third
  })
}

test "after a whole image, a device goes back only to a sound image that it had switched to" {
  with_programs(() => {
    (first, second) = updated_twice()
    third = small_release(3)
    origin = each("update", "factory", "hand")
    if origin == "factory" {
      for file in flash_files { remove(file) }
    }

    if origin != "update" {
      host("laptop").write_file("flash/a.bin", if origin == "hand" { third } else { first })
    }

    latest = release_noise()
    expect downloads() == ["image"]
    if origin == "update" {
      expect go_back() == switched("a", second)
    } else {
      expect go_back() == refused() and running() == latest
    }
  })
}

// The first program with --back recorded whatever it left, in a history of just two checksums.
test "a history that an older program saved leads back only to an image that was switched to" {
  with_programs(() => {
    (_, second) = updated_twice()
    is_damaged = each(true, false)
    if is_damaged { damage("a.bin") }
    third = small_release(3)
    _ = downloads()
    host("laptop").write_file("flash/b.history", "{sum(third)} {sum(slot("a") else [])}\n")
    if is_damaged {
      if each(true, false) { remove("a.history") }
      expect go_back() == refused() and running() == third
    } else {
      expect go_back() == switched("a", second) and go_back() == switched("b", third)
    }
  })
}

test "wherever an update stops, going back gives the image that ran before it or is refused" {
  set_time_limit(120s)
  with_programs(() => {
    (first, second) = updated_twice()
    third = small_release(3)
    _ = simulate(() => update())
    host("laptop").power_loss()
    host("laptop").start()

    expected = if running() == third {
      switched("a", second)
    } else if slot("b") == first {
      switched("b", first)
    } else {
      refused()
    }

    expect go_back() == expected
    expect update().exit_code == 0 and running() == third
  })
}

test "going back keeps the blocks of an unfinished download" {
  with_programs(() => {
    (first, second) = updated_twice()
    a = firmware.a()
    release_sample(a)

    // Another device makes the server save what it needs, so the writes after it are the laptop's.
    host("another").write_file("flash/a.bin", second)
    expect downloads("another") == ["image"]
    _ = simulate(replay: "error(Disk.write_at, 4, failed(other))", () => update())
    expect go_back() == switched("b", first)
    expect update().stdout.contains("of which 49152 were kept from an earlier try")
    expect running() == a.image
  })
}

test "going back waits for an update, and then undoes it" {
  with_programs(() => {
    (_, second) = updated_twice()
    third = small_release(3)
    host("laptop").set_disk_fault(:slow(1s))
    (updated, result) = tasks.all(
      () => update(),
      () => {
        _ = tasks.sleep(5s)  // The update has its lock by now, and many syncs to go.
        expect running() == second
        go_back()
      },
    )

    expect updated.stdout.ends_with(switched("b", third).stdout)
    expect result == switched("a", second) and running() == second
  })
}

test "two runs that go back at once take turns" {
  with_programs(() => {
    (first, second) = updated_twice()
    results = simulate(only: [], () => tasks.map_index(2, _ => go_back()))
    expect results.has(switched("b", first)) and results.has(switched("a", second))
    expect running() == second
  })
}

// ## What a run reports

test "a run that has switched succeeds though it can't print, and says what it couldn't" {
  with_programs(() => {
    (first, _) = updated_twice()
    third = small_release(3)
    (arguments, image) = each(("--back", first), ("--server server:8090", third))
    run = host("laptop").start_command("flash {arguments}", "device", has_piped_output: true)
    run.close_output()
    expect run.wait_for_exit(1m) == 0 and running() == image
    expect run.stderr().contains("couldn't print \"slot b is now active, with {sum(image)}\"")
  })
}

test "an update that has switched succeeds though it can't clear away a download" {
  with_programs(() => {
    _ = updated_twice()
    third = small_release(3)
    host("laptop").write_file("flash/download.fields/inside", "kept")
    result = update()
    expect result.exit_code == 0 and result.stdout.ends_with(switched("b", third).stdout)
    expect names(result, "download.fields") and running() == third and stat("download") is none
  })
}

// A crash ends a run as a signal does.
fn was_killed(result: CommandResult) -> Bool { result.exit_code > 128 }

test "whatever fails, an update exits with 0 exactly if it has switched" {
  set_time_limit(120s)
  with_programs(() => {
    (first, second) = two_releases()
    result = simulate(() => update())
    if was_killed(result) or result.stderr.contains("either slot may be active") { return }
    expect running() == if result.exit_code == 0 { second } else { first }
  })
}

test "whichever sync fails, an update's exit code says which slot it will start from" {
  with_programs(() => {
    (first, second) = two_releases()
    host("laptop").set_disk_fault(:error_after(each(0..16)))
    recovers = each(true, false)
    (result, _) = tasks.all(
      () => update(),
      () => {
        deadline = Clock.monotonic() + 300ms  // The update is over by then.
        while Clock.monotonic() < deadline and not has_a_sync_failed() { _ = tasks.sleep(100us) }
        if recovers { host("laptop").set_disk_fault(:ok) }
      },
    )

    if result.stderr.contains("either slot may be active") {
      expect result.exit_code == 1 and not recovers
    } else {
      expect running() == if result.exit_code == 0 { second } else { first }
    }
  })
}

type Step = publish_first | publish_second | publish_third | update | back
type Steps = List<Step> where it.size <= 16

test "a device that's updated and goes back agrees with a list of the images that it ran" (
  steps: Steps,
) {
  with_programs(() => {
    var latest = small_release(1), ran = List<List<u8>>()
    host("laptop").run_function(() => io.make_folders("flash"))
    for step in steps {
      match step {
        :publish_first => latest = small_release(1)
        :publish_second => latest = small_release(2)
        :publish_third => latest = small_release(3)
        :update => {
          _ = downloads()
          if ran.last() != latest { ran.push(latest) }
        }
        :back if ran.size < 2 => expect go_back() == refused()
        :back => {
          before = ran[ran.size - 2]
          ran.push(before)
          expect go_back() == switched(if ran.size % 2 == 0 { "a" } else { "b" }, before)
        }
      }

      expect running() == ran.last()
    }
  })
}

// What can happen to the active slot between two runs.
type Mishap = flipped_bit | erased | replaced_by_hand | lost_history

// A round is some mishaps, and then an update to a new release, or going back.
type Run = update_to_sample | update_to_noise | back
type Mishaps = List<Mishap> where it.size <= 3
type Rounds = List<(Mishaps, Run)> where it.size <= 6

test "whatever happens to a device, it goes back exactly if the bytes there were checked" (
  rounds: Rounds,
) {
  with_programs(() => {
    first = small_release(1)
    host("laptop").write_file("flash/a.bin", first)

    // These are the bytes that were checked for each slot, as far as the device can still know.
    var active = "a", spare = "b", here: List<u8>? = none, there: List<u8>? = none
    for number, (mishaps, run) in rounds + [([], :back)] {
      for mishap in mishaps {
        match mishap {
          :flipped_bit => damage("{active}.bin")
          :erased => host("laptop").write_file("flash/{active}.bin", List.filled(4_096, u8(0xff)))
          :replaced_by_hand => host("laptop").write_file("flash/{active}.bin", first)
          :lost_history => {
            remove("{active}.history")
            (here, there) = (none, none)
          }
        }
      }

      before = running()
      if run is :back {
        if there is none or there != slot(spare) {
          expect go_back() == refused() and running() == before
          continue
        }

        expect go_back() == switched(spare, there else [])
        swap(edit here, edit there)
      } else {
        latest = if run is :update_to_noise {
          release_noise(seed: number)
        } else {
          small_release(number + 2)
        }

        there = if downloads().has("patch") { before } else { here }
        here = latest
      }

      swap(edit active, edit spare)
      expect running() == here
    }
  })
}
