// Who can publish, what's refused, and what a release replaces.
import server/scenarios { count_writes_containing, power_loss, set_disk_fault, start, write_bytes }
import /share/maps
import ../firmware
import ../helpers { noise, sum, token }
import ./callers {
  ask, bare_map, fetch, fetch_block, patched, publish, publish_line, publish_samples,
  publish_version, send, unknown, whole_offer, with_server,
}

with scenarios

test "the team publishes an image" {
  with_server(() => {
    expect publish("team", "first image") == "PUBLISHED {sum("first image")}"
    expect count_writes_containing("first image") > 0
  })
}

// ## Tokens

test "a wrong token can't publish" {
  with_server(() => {
    reply =
      write_bytes("stranger", publish_line("forged", with_token: "guess") + "forged{bare_map}", 10s)
    expect reply.bytes() == "ERR denied\n" and reply.is_closed()
    expect count_writes_containing("forged") == 0
  })
}

test "a token that's nearly right is refused, even on a connection that has published" {
  with_server(() => {
    _ = publish("team", "first image")
    guess = each(token[1..], token[..19], "{token}0", token.upper_ascii(), "team", "team:{token}")
    expect send("team", publish_line("forged", with_token: guess)) == "ERR denied"
    expect send("device", "OFFER {sum("first image")}\n") == "CURRENT"
  })
}

test "a stranger who keeps guessing gets nothing published, and doesn't lock the team out" {
  with_server(() => {
    for n in 0..40 {
      reply = send("stranger {n}", publish_line("forged", with_token: "guess{n}"))
      expect reply == "ERR denied" or (n > 0 and reply == "ERR busy")
    }

    expect send("early", "OFFER {unknown}\n") == "ERR empty"
    expect publish("team", "first image") == "PUBLISHED {sum("first image")}"
  })
}

// ## Bad uploads

test "an upload that doesn't match its checksum is refused" {
  with_server(() => {
    expect send("team", publish_line("first image")) == "READY"
    expect send("team", each("first imagfbase 0\n", "first imagebase 1\n")) == "ERR damaged"
    expect count_writes_containing("first imag") == 0
  })
}

test "a map with a mistake publishes nothing" {
  with_server(() => {
    expect publish("team", "first image", "base 0\nabs32 8\n") == "ERR map 2 outside"
    expect send("device", "OFFER {unknown}\n") == "ERR empty"
  })
}

test "the team can publish on the connection that was told of a mistake in its map" {
  with_server(() => {
    expect publish("team", "abc", "base 0\nabs32 0") == "ERR map 2 outside"
    reply = write_bytes("team", "", 1s)
    expect reply.bytes() == "" and not reply.is_closed()
    expect publish("team", "abc", "base 0") == "PUBLISHED {sum("abc")}"
  })
}

// ## A failing disk

test "an image that can't be saved isn't confirmed" {
  with_server(() => {
    set_disk_fault(:full)
    expect publish("team", "first image") == "ERR down"
  })
}

// This runs many times, with a crash, a power loss or a failing disk at each write in turn.
test "whatever fails, an image is published whole or not at all, and a confirmed one is kept" {
  with_server(() => {
    (first, second) = (noise(100, 1), noise(17_000, 2))
    _ = publish("setup", first)
    reply = simulate(() => publish("team", second))
    power_loss()
    start([])

    served = fetch("device", send("device", "OFFER {unknown}\n"))
    expect served == second or (served == first and not reply.starts_with("PUBLISHED"))
  })
}

// ## What a release replaces

test "publishing an old image again rolls devices back to it" {
  with_server(() => {
    (first, second) = (publish_version(1), publish_version(2))
    expect patched("device", first, ask("device", first)) == second
    _ = publish_version(1)
    expect ask("device", first) == "CURRENT"
    expect patched("device", second, ask("device", second)) == first
  })
}

test "a patch is made again when a map is replaced" {
  with_server(() => {
    (first, second) = (publish_version(1), publish_version(2))
    _ = ask("device", first)
    _ = publish("team", second.bytes, bare_map)
    expect patched("device", first, ask("device", first))
      == maps.parse(second.bytes, bare_map).image
  })
}

test "a patch is removed once there's a later release, and what's still needed isn't" {
  with_server(() => {
    (first, second) = (publish_version(1), publish_version(2))
    patch = ask("device", first).words().get(2) else panic("no offer")
    _ = publish_version(2)
    expect fetch_block("device", "patch", patch, 0) is some(block) and not block.is_empty()

    _ = publish_version(3)
    expect send("late", "BLOCK patch {patch} 0\n") == "ERR missing"
    for image in [first, second] {
      expect fetch("device", whole_offer(image.bytes)) == image.bytes
      expect fetch("device", send("device", "OFFER {sum(image.bytes)}\n")) == image.field_table()
    }
  })
}

test "a release withdraws a packed image, and keeps the plain one" {
  with_server(() => {
    a = firmware.a()
    publish_samples([a])
    packed = send("device", "OFFER {unknown} gzip\n").words().list()[2]
    expect fetch_block("device", "image", packed, 0) is not none
    publish_samples([firmware.b()])
    expect send("device", "BLOCK image {packed} 3\n") == "ERR missing"
    expect fetch("archive", whole_offer(a.image)) == a.image
  })
}
