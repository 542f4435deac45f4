// How the server reads requests, and sends blocks.
import server/scenarios { write_bytes }
import ../helpers { noise, sum, token }
import ./callers { bare_map, fetch, publish, publish_line, send, unknown, whole_offer, with_server }

with scenarios

test "a caller whose image is unknown gets the whole of the latest one" {
  with_server(() => {
    image = noise(each(1, 16_384, 16_385, 40_000), 1)
    _ = publish("team", image)
    offer = send("device", "OFFER {unknown}\n")
    expect offer == whole_offer(image)
    expect fetch("device", offer) == image
    expect send("device", "OFFER {sum(image)}\n") == "CURRENT"
  })
}

test "a block's check is the CRC-32 of the file's checksum, its number and its bytes" {
  with_server(() => {
    _ = publish("team", "abc")
    expect send("device", "BLOCK image {sum("abc")} 0\n") == "BLOCK 3 e680ef91\nabc"
  })
}

test "pipelined requests are answered in order, until one is refused" {
  with_server(() => {
    _ = publish("team", "abc")
    abc = sum("abc")
    requests = [
      "OFFER {unknown}\n",
      "BLOCK image {abc} 0\n",
      "OFFER {abc}\n",
      "BLOCK image {abc} 1\n",
      "OFFER {abc}\n",
    ]
    reply = write_bytes("device", requests.join(""), 10s)
    expect reply.bytes()
      == "DOWNLOAD image {abc} 3 {abc}\nBLOCK 3 e680ef91\nabcCURRENT\nERR missing\n"
    expect reply.is_closed()
  })
}

test "nothing is offered or sent that wasn't published" {
  with_server(() => {
    expect send("early", "OFFER {unknown}\n") == "ERR empty"
    _ = publish("team", "abc")
    expect send("past the end", "BLOCK image {sum("abc")} 1\n") == "ERR missing"
    expect send("another file", "BLOCK image {sum("abd")} 0\n") == "ERR missing"
  })
}

test "a line that isn't a request closes the connection" {
  with_server(() => {
    line = each(
      "HELLO",
      "",
      "OFFER 1234",
      "OFFER gzip",
      "OFFER {sum("")} zip",
      "OFFER {sum("")} gzip gzip",
      "OFFER {sum("")} gzip {sum("")}",
      "OFFER {sum("")} {sum("")} zip",
      "BLOCK image {sum("")} -1",
      "BLOCK image {sum("")} 4294967296",
      "x".repeat(2_000),
      "PUBLISH {token} {sum("")} 0 {sum(bare_map)} 7",
      "PUBLISH {token} {sum("")} 33554433 {sum(bare_map)} 7",
      "PUBLISH {token} {sum("a")} 1 {sum("")} 33554433",
    )
    reply = write_bytes("stranger", "{line}\n{publish_line("image")}", 10s)
    expect reply.bytes() == "ERR bad\n" and reply.is_closed()
  })
}
