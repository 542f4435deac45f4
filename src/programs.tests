// These tests run the server and its callers together, each on a simulated machine.
import server/scenarios { CommandResult, host }
import /share/checksums
import ./main as server
import ./team/main as team

with scenarios

const token = "0123456789abcdef0123"

fn with_programs(scene: fn()) {
  scenarios.run(
    server.main,
    settings: ["--listen", "0.0.0.0:8090", "TOKENS=team:{token}"],
    other_programs: _ => team.main(),
    scene,
  )
}

fn run_team(arguments: Str) -> CommandResult {
  host("desk").run_command(arguments, program: "team")
}

fn publish(with_token: Str = token) -> CommandResult {
  run_team("TOKEN={with_token} publish image map --server server:8090")
}

// Publishes a version of the sample, and returns its image.
fn release(version: Int, function_count: Int = 20) -> List<u8> {
  expect run_team("sample image map --functions {function_count} --release {version}").exit_code
    == 0
  image = host("desk").read_file_bytes("image") else panic("no image")
  expect publish()
    == CommandResult { exit_code: 0, stdout: "published {checksums.text(checksums.of(image))}\n" }
  image
}

test "the team makes up firmware and publishes it" {
  with_programs(() => { expect release(1) != release(2) })
}

test "the team is told why an image wasn't published" {
  with_programs(() => {
    (with_token, image, map, message) = each(
      ("guess", "abc", "base 0", "the server refused: the token is wrong"),
      (token, "", "base 0", "the image is empty"),
      (
        token,
        "abc",
        "base 0\nabs32 0",
        "line 2 of the map: this is empty, or isn't inside the image",
      ),
    )
    host("desk").write_file("image", image)
    host("desk").write_file("map", map)
    expect publish(with_token) == CommandResult { exit_code: 1, stderr: "error: {message}\n" }
  })
}
