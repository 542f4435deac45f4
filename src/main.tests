// These tests run the real server on a simulated network, disk and clock, and speak its protocol.
import server/scenarios { count_writes_containing, set_disk_fault, write_bytes }
import /share/checksums

with scenarios

const token = "0123456789abcdef0123"

fn with_server(scene: fn()) {
  scenarios.run(main, settings: ["--listen", "127.0.0.1:8090", "TOKENS=team:{token}"], scene)
}

// Sends bytes on the named connection, and returns the reply without its line ending.
fn send(connection: Str, request: [u8]) -> Text {
  write_bytes(connection, request, 10s).bytes().utf8_lossy().trim_end()
}

fn sum(contents: [u8]) -> Text { checksums.text(checksums.of(contents)) }

fn publish_line(image: [u8], with_token: Str = token) -> Text {
  "PUBLISH {with_token} {sum(image)} {image.size}\n"
}

fn publish(connection: Str, image: [u8]) -> Text {
  reply = send(connection, publish_line(image))
  if reply == "READY" { send(connection, image) } else { reply }
}

test "the team publishes an image" {
  with_server(() => {
    expect publish("team", "first image") == "PUBLISHED {sum("first image")}"
    expect count_writes_containing("first image") > 0
  })
}

test "a wrong token can't publish" {
  with_server(() => {
    reply = write_bytes("stranger", publish_line("forged", "guess") + "forged", 10s)
    expect reply.bytes() == "ERR denied\n" and reply.is_closed()
    expect count_writes_containing("forged") == 0
  })
}

test "an upload that doesn't match its checksum is refused" {
  with_server(() => {
    expect send("team", publish_line("first image")) == "READY"
    expect send("team", "first imagf") == "ERR damaged"
    expect count_writes_containing("first imag") == 0
  })
}

test "an image that can't be saved isn't confirmed" {
  with_server(() => {
    set_disk_fault(:full)
    expect publish("team", "first image") == "ERR down"
  })
}

test "a line that isn't a request closes the connection" {
  with_server(() => {
    line = each(
      "HELLO",
      "",
      "x".repeat(2_000),
      "PUBLISH {token} {sum("")} 0",
      "PUBLISH {token} {sum("")} 33554433",
    )
    reply = write_bytes("stranger", "{line}\n{publish_line("image")}", 10s)
    expect reply.bytes() == "ERR bad\n" and reply.is_closed()
  })
}
