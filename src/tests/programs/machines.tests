// Runs the server and its callers together, each on a simulated machine. The team is at "desk",
// and the device is "laptop" unless a test names another.
import file_details
import io
import shlex
import server/scenarios { CommandResult, host }
import /share/maps
import /share/samples { Sample }
import /src/device/main as device
import /src/main as server
import /src/team/main as team
import ../helpers { noise, sum, token, with_bit_flipped }

pub fn with_programs(scene: fn()) { with_token_known(token, scene) }

pub fn with_token_known(known: Str, scene: fn()) {
  scenarios.run(
    server.main,
    settings: ["--listen", "0.0.0.0:8090", "TOKENS=team:{known}"],
    other_programs: name => if name == "team" { team.main() } else { device.main() },
    scene,
  )
}

// ## The team

pub fn run_team(arguments: Str) -> CommandResult {
  host("desk").run_command(arguments, program: "team")
}

pub fn publish(with_token: Str = token) -> CommandResult {
  run_team("TOKEN={shlex.join([with_token])} publish image map --server server:8090")
}

pub const few_functions = 8

// Has the team make up a version of the sample, in its files `image` and `map`.
pub fn write_sample(version: Int, function_count: Int) {
  expect run_team("sample image map --functions {function_count} --release {version}").exit_code
    == 0
}

// Publishes a version of the sample, and returns its image.
pub fn release(version: Int, function_count: Int = 20) -> List<u8> {
  write_sample(version, function_count)
  image = host("desk").read_file_bytes("image") else panic("no image")
  expect publish() == CommandResult { exit_code: 0, stdout: "published {sum(image)}\n" }
  image
}

// This is quicker, for tests that run many times.
pub fn small_release(version: Int) -> List<u8> { release(version, few_functions) }

pub fn release_sample(sample: Sample) {
  host("desk").write_file("image", sample.image)
  host("desk").write_file("map", sample.map)
  expect publish().exit_code == 0
}

// Publishes an image that no other can be patched to.
pub fn release_noise(seed: Int = 1) -> List<u8> {
  image = noise(5_000, seed)
  release_sample(Sample { image, map: "base 0" })
  image
}

// ## Running the device

pub fn update(machine: Str = "laptop") -> CommandResult {
  host(machine).run_command("flash --server server:8090", program: "device")
}

// Updates the device, and returns the kinds of file that it downloaded.
pub fn downloads(machine: Str = "laptop") -> List<Text> {
  result = update(machine)
  expect result.exit_code == 0 and result.stderr == ""
  kinds_downloaded(result)
}

pub fn kinds_downloaded(result: CommandResult) -> List<Text> {
  result.stdout.lines().filter_map(line => Text((try line.strip_prefix("downloaded ")).cut(':').0))
}

// The device reads `active`, its image and its table, and then reads back the spare slot.
pub fn update_with_failing_read(number: Int) -> CommandResult {
  simulate(replay: "error(Fs.read, {number}, failed(other))", () => update())
}

pub fn go_back(options: Str = "") -> CommandResult {
  host("laptop").run_command("flash --back{options}", program: "device")
}

pub fn switched(name: Str, image: [u8]) -> CommandResult {
  CommandResult { exit_code: 0, stdout: "slot {name} is now active, with {sum(image)}\n" }
}

pub fn refused() -> CommandResult {
  stderr = "error: can't go back, since the device has no checked image to go back to\n"
  CommandResult { exit_code: 1, stderr }
}

pub fn names(result: CommandResult, file: Str) -> Bool { result.stderr.contains("flash/{file}\"") }

// ## The device's folder

pub const flash_files: List<Text> = [
  "a.bin", "b.bin", "a.fields", "b.fields", "a.history", "b.history", "active", "download",
]

pub fn slot(name: Str, machine: Str = "laptop") -> List<u8>? {
  host(machine).read_file_bytes("flash/{name}.bin")
}

// The image that the device would start from.
pub fn running(machine: Str = "laptop") -> List<u8>? {
  slot((host(machine).read_file("flash/active") else "a").trim(), machine)
}

// This changes if the file is written or replaced.
pub fn stat(file: Str) -> io.Stat? { host("laptop").run_function(() => io.stat("flash/{file}")) }

pub fn remove(file: Str) { host("laptop").run_function(() => io.remove("flash/{file}")) }

pub fn damage(file: Str) {
  contents = host("laptop").read_file_bytes("flash/{file}") else panic("no {file}")
  host("laptop").write_file("flash/{file}", with_bit_flipped(contents, 100))
}

pub type Obstacle = no_access | write_only | folder | pipe

// Keeps the laptop from reading one of its files.
pub fn obstruct(file: Str, obstacle: Obstacle) {
  path: Path = "flash/{file}"
  host("laptop").run_function(() => {
    if obstacle is :folder | :pipe { io.remove(path) }
    match obstacle {
      :no_access => file_details.chmod(path, 0)
      :write_only => file_details.chmod(path, 0o200)
      :folder => io.make_folders("flash/{file}/inside")
      :pipe => file_details.make_pipe(path, 0o600)
    }
  })
}

// ## Where tests begin

// Publishes two releases, and leaves the laptop running the older from slot a, with its table.
pub fn two_releases() -> (List<u8>, List<u8>) {
  first = small_release(1)
  map = host("desk").read_file_bytes("map") else panic("no map")
  host("laptop").write_file("flash/a.bin", first)
  host("laptop").write_file("flash/a.fields", maps.parse(first, map).image.field_table())
  host("laptop").write_file("flash/active", "a\n")
  (first, small_release(2))
}

// Takes the blank laptop through two releases. It then runs the second from slot a.
pub fn updated_twice() -> (List<u8>, List<u8>) {
  first = small_release(1)
  _ = downloads()
  second = small_release(2)
  _ = downloads()
  (first, second)
}
