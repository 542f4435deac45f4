test "a reply reads back" (reply: Reply) {
  // A map is too small to have more lines than this.
  if reply is :bad_map(mistake) and mistake.line > files.max_size { return }
  expect parse_reply(reply.line()) == reply
}

test "a device's request reads back" (image: Checksum, fields: Checksum?, kind: Kind, index: u32) {
  for request in [Request.offer(image, fields, each(true, false)), :block(kind, image, index)] {
    expect parse_request(request.line()) == request
  }
}
