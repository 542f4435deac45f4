// These tests run the real device, and play a server whose link is bad or that misbehaves.
import file_details
import gzip
import io
import tasks
import server/scenarios {
  CommandResult, close, listen_at, main_host, read_file, read_file_bytes, run_command, write_bytes,
  wait, write_file,
}
import /share/files
import /src/tests/helpers { noise, sum, with_bit_flipped }

with scenarios

const old_image = "the old image"

fn with_device(scene: fn()) {
  scenarios.run(main, autostart: false, files: [("flash/a.bin", old_image)], () => {
    listen_at("server", 9000)
    scene()
  })
}

// Runs the device while `serve` plays the server, which then hangs up. `table` and `image` are what
// the device should say it has.
fn update_from(table: Str? = none, image: Str = old_image, serve: fn()) -> CommandResult {
  table_word = table.map(contents => " {sum(contents)}") else ""
  (result, _) = tasks.all(
    () => run_command("flash --server 127.0.0.1:9000"),
    () => {
      expect reply("") == "OFFER {sum(image)}{table_word} gzip\n"
      serve()
      close("server")
    },
  )

  result
}

// Sends bytes to the device, and returns what it asks for next.
fn reply(bytes: [u8]) -> Text { write_bytes("server", bytes, 1s).bytes().utf8_lossy() }

// This has three blocks.
fn new_image(seed: Int = 1) -> List<u8> { noise(2 * 16_384 + 100, seed) }

fn offer(image: [u8]) -> Text { "DOWNLOAD image {sum(image)} {image.size} {sum(image)}\n" }

fn requests(image: [u8], indexes: [u32]) -> Text {
  indexes.map(index => "BLOCK image {sum(image)} {index}\n").join("")
}

fn checked(file: [u8], index: u32, bytes: [u8]) -> List<u8> {
  concat([
    "BLOCK {bytes.size} {files.block_check(checksums.of(file), index, bytes).hex(8)}\n",
    bytes,
  ])
}

fn block(file: [u8], index: u32) -> List<u8> {
  checked(file, index, file.chunk_up_to(index, 16_384))
}

fn is_installed(image: [u8]) -> Bool {
  read_file("flash/active") == "b\n" and read_file_bytes("flash/b.bin") == image
}

fn is_unchanged() -> Bool {
  read_file("flash/active") is none and read_file("flash/a.bin") == old_image
}

// The connection is lost in the middle of the last block.
fn interrupt(image: [u8]) {
  result = update_from(() => {
    expect reply(offer(image)) == requests(image, [0, 1, 2])
    _ = reply(block(image, 0) + block(image, 1) + block(image, 2)[..50])
  })

  expect result.exit_code == 1 and result.stderr == "error: the connection was lost, so try again\n"
  expect is_unchanged()
}

test "a download that's cut off goes on from the blocks that arrived" {
  with_device(() => {
    image = new_image()
    interrupt(image)
    result = update_from(() => {
      expect reply(offer(image)) == requests(image, [2])
      _ = reply(block(image, 2))
    })

    expect result.stdout.contains("32868 bytes, of which 32768 were kept from an earlier try")
    expect is_installed(image) and read_file_bytes("flash/download") is none
  })
}

test "a block that was damaged on the device's disk is fetched again" {
  with_device(() => {
    image = new_image()
    interrupt(image)
    journal = read_file_bytes("flash/download") else panic("no journal")
    write_file("flash/download", with_bit_flipped(journal, 100))
    _ = update_from(() => {
      expect reply(offer(image)) == requests(image, [0, 2])
      _ = reply(block(image, 0) + block(image, 2))
    })

    expect is_installed(image)
  })
}

test "blocks that are left from another download aren't used" {
  with_device(() => {
    interrupt(new_image(1))
    interrupt(new_image(2))  // This expects all three blocks to be asked for.
  })
}

test "a block that's damaged on its way, or is in the wrong place, is asked for again" {
  with_device(() => {
    image = new_image()
    wrong = each(with_bit_flipped(block(image, 1), 100), block(image, 0))
    _ = update_from(() => {
      _ = reply(offer(image))
      expect reply(block(image, 0) + wrong + block(image, 2)) == requests(image, [1])
      _ = reply(block(image, 1))
    })

    expect is_installed(image)
  })
}

test "the device stops if the server goes silent, withdraws the download or talks nonsense" {
  with_device(() => {
    (answer, message) = each(
      ("", "the server didn't answer in time, so try again"),
      ("ERR missing\n", "the server refused: it no longer has that download"),
      ("BLOCK 4294967295 00000000\n", "the server's reply makes no sense"),
    )
    result = update_from(() => {
      _ = reply(offer("new"))
      _ = reply(answer)
      wait(3m)
    })

    expect result.exit_code == 1 and result.stderr == "error: {message}\n" and is_unchanged()
  })
}

test "the device gives up on a block that's always damaged" {
  with_device(() => {
    image = new_image()[..200]
    result = update_from(() => {
      _ = reply(offer(image))
      for _ in 0..3 { _ = reply(with_bit_flipped(block(image, 0), 100)) }
    })

    expect result.stderr == "error: a block arrived damaged 3 times\n" and is_unchanged()
  })
}

test "a wrong block that passes its check is neither installed nor kept" {
  with_device(() => {
    result = update_from(() => {
      _ = reply(offer("right"))
      _ = reply(checked("right", 0, "wrong"))
    })

    expect result.stderr == "error: the download has the wrong checksum\n"
    expect is_unchanged() and read_file_bytes("flash/download") is none
  })
}

test "the device doesn't switch to an image that isn't the one it was promised" {
  with_device(() => {
    result = update_from(() => {
      _ = reply("DOWNLOAD image {sum("other")} 5 {sum("promised")}\n")
      _ = reply(block("other", 0))
    })

    expect result.stderr == "error: the new image has the wrong checksum\n" and is_unchanged()
  })
}

test "the device doesn't go back to an image that an update wrote and rejected" {
  with_device(() => {
    _ = update_from(() => {
      _ = reply("DOWNLOAD image {sum("other")} 5 {sum("promised")}\n")
      _ = reply(block("other", 0))
    })

    expect read_file("flash/b.bin") == "other"
    expect run_command("flash --back").exit_code == 1 and is_unchanged()
  })
}

test "a patch that doesn't apply, or the offer of a map, writes no slot" {
  with_device(() => {
    write_file("flash/a.bin", "abc")
    write_file("flash/a.fields", "\0")
    patch: List<u8> = [0, 3]
    (kind, message) =
      each(("patch", "the patch doesn't apply"), ("map", "the server's reply makes no sense"))
    result = update_from("\0", "abc", () => {
      asked = reply("DOWNLOAD {kind} {sum(patch)} 2 {sum("new")}\n")
      expect asked == if kind == "map" { "" } else { "BLOCK patch {sum(patch)} 0\n" }
      if kind == "patch" { _ = reply(block(patch, 0)) }
    })

    expect result.exit_code == 1 and result.stderr == "error: {message}\n"
    expect read_file("flash/active") is none and read_file("flash/a.bin") == "abc"
    expect read_file_bytes("flash/b.bin") is none
  })
}

test "after a field table, the device fetches nothing but a patch" {
  with_device(() => {
    table_offer = "DOWNLOAD fields {sum("table")} 5 {sum("new")}\n"
    result = update_from(() => {
      expect reply(table_offer) == "BLOCK fields {sum("table")} 0\n"
      expect reply(block("table", 0)) == "OFFER {sum(old_image)} {sum("table")} gzip\n"
      expect reply(each(table_offer, offer("new"))) == ""
    })

    expect result.stderr == "error: the update changed after its field table, so try again\n"
    expect result.exit_code == 1 and is_unchanged() and read_file("flash/a.fields") == "table"
  })
}

test "the device is up to date if the team rolls back to its image after a field table" {
  with_device(() => {
    result = update_from(() => {
      _ = reply("DOWNLOAD fields {sum("table")} 5 {sum("new")}\n")
      _ = reply(block("table", 0))
      _ = reply("CURRENT\n")
    })

    expect result.exit_code == 0 and result.stdout.ends_with("up to date\n") and is_unchanged()
  })
}

// ## Packed files

fn packed_offer(kind: Str, packed: [u8], latest: [u8], plain_size: Int) -> Text {
  "DOWNLOAD {kind} {sum(packed)} {packed.size} {sum(latest)} gzip {plain_size}\n"
}

// Offers a packed file and sends all of its blocks. Returns what the device asks for next.
fn send_packed(kind: Str, packed: [u8], latest: [u8], plain_size: Int) -> Text {
  var asked = reply(packed_offer(kind, packed, latest, plain_size))
  for index in 0..packed.size.ceil_div(16_384) { asked = reply(block(packed, u32(index))) }
  asked
}

test "a packed image is installed plain, and what was kept of it counts packed bytes" {
  with_device(() => {
    image = new_image() + List.filled(50_000, u8(0))
    packed = gzip.compress(image)
    offered = packed_offer("image", packed, image, image.size)
    _ = update_from(() => {
      expect reply(offered) == requests(packed, [0, 1, 2])
      _ = reply(block(packed, 0) + block(packed, 1))
    })

    result = update_from(() => {
      expect reply(offered) == requests(packed, [2])
      _ = reply(block(packed, 2))
    })

    expect result.stdout.lines()[0]
      == "downloaded image: {packed.size} bytes (82868 unpacked), "
        + "of which 32768 were kept from an earlier try"
    expect is_installed(image)
  })
}

test "a packed image may be several gzip streams, with zeros after the last" {
  with_device(() => {
    main_host().run_function(() => io.remove("flash/a.bin"))
    packed = gzip.compress("abc") + gzip.compress("def") + List.filled(8, u8(0))
    result = update_from(image: "", () => { _ = send_packed("image", packed, "abcdef", 6) })
    expect result.exit_code == 0 and is_installed("abcdef")
  })
}

test "a packed field table is kept plain, and the server is told its plain checksum" {
  with_device(() => {
    result = update_from(() => {
      expect send_packed("fields", gzip.compress("table"), "new", 5)
        == "OFFER {sum(old_image)} {sum("table")} gzip\n"
    })

    expect result.stdout == "downloaded fields: {gzip.compress("table").size} bytes (5 unpacked)\n"
    expect read_file("flash/a.fields") == "table"
  })
}

test "nothing is fetched of a packed file whose plain size is 0 or over the limit" {
  with_device(() => {
    plain_size = each(0, (32 << 20) + 1, -1)
    result = update_from(() => {
      expect reply(packed_offer("image", gzip.compress(""), "", plain_size)) == ""
    })

    expect result.exit_code == 1 and result.stderr == "error: the server's reply makes no sense\n"
    expect is_unchanged()
  })
}

test "a download that isn't gzip or unpacks to another size changes no slot and no table" {
  with_device(() => {
    others = ["a.fields", "b.bin", "b.fields"]
    for name in others { write_file("flash/{name}", "as it was") }
    (short, right, long) = ("0".repeat(999), "0".repeat(1_000), "0".repeat(1_001))
    (packed, promised, problem) = each(
      (gzip.compress(short), short, "unpacks to the wrong size"),
      (gzip.compress(long), long, "unpacks to the wrong size"),
      (copy right.bytes, right, "isn't valid gzip"),
    )
    kind = each("image", "fields", "patch")
    result = update_from("as it was", () => { _ = send_packed(kind, packed, promised, 1_000) })
    expect result.exit_code == 1 and result.stderr == "error: the download {problem}\n"
    expect is_unchanged() and others.all(name => read_file("flash/{name}") == "as it was")

    _ = update_from("as it was", () => {
      _ = send_packed("image", gzip.compress(right), right, 1_000)
    })

    expect is_installed(right)
  })
}

test "the device stops unpacking 1 GiB of zeros soon after the size that it was told" {
  set_time_limit(120s)
  var bomb = List<u8>()
  zeros = List.filled(1 << 20, u8(0))
  gzip.Compressor.new(:gzip).compress_to(
    chunk => bomb.extend(chunk),
    pack => {
      for _ in 0..1_024 { pack(zeros) }
    },
  )

  with_device(() => {
    // A device that read to the end of the second would say that it isn't valid gzip.
    for packed in [bomb[..], bomb[..2_000]] {
      result = update_from(() => { _ = send_packed("image", packed, zeros[..1_000], 1_000) })
      expect result.stderr == "error: the download unpacks to the wrong size\n"
      expect result.exit_code == 1 and is_unchanged() and read_file("flash/b.bin") is none
    }
  })
}

// ## Links in the folder

test "a download isn't written into the active slot through a link" {
  with_device(() => {
    main_host().run_function(() => file_details.make_hard_link("flash/a.bin", "flash/download"))
    interrupt(new_image())  // This expects the active slot to be unchanged.
  })
}

test "a download goes on from blocks that a backup has linked to, and leaves the backup alone" {
  with_device(() => {
    image = new_image()
    interrupt(image)
    main_host().run_function(() => file_details.make_hard_link("flash/download", "backup"))
    backup = main_host().run_function(() => io.read("backup"))
    _ = update_from(() => {
      expect reply(offer(image)) == requests(image, [2])
      _ = reply(block(image, 2))
    })

    expect is_installed(image) and read_file_bytes("backup") == backup
  })
}

// ## Files that can't be read

fn set_mode(file: Str, mode: Int) {
  main_host().run_function(() => file_details.chmod("flash/{file}", mode))
}

test "a device that can't read its field table keeps both of its downloads when it's cut off" {
  with_device(() => {
    write_file("flash/a.fields", "table")
    set_mode("a.fields", each(0, 0o200))
    patch = new_image()
    table_offer = "DOWNLOAD fields {sum("table")} 5 {sum("new")}\n"
    patch_offer = "DOWNLOAD patch {sum(patch)} {patch.size} {sum("new")}\n"
    _ = update_from(() => {
      _ = reply(table_offer)
      _ = reply(block("table", 0))
      _ = reply(patch_offer)
      _ = reply(block(patch, 0) + block(patch, 1))
    })

    _ = update_from(() => {
      expect reply(table_offer) == "OFFER {sum(old_image)} {sum("table")} gzip\n"
      expect reply(patch_offer) == "BLOCK patch {sum(patch)} 2\n"
    })
  })
}

test "a table's stand-in isn't written into the active slot through a link" {
  with_device(() => {
    write_file("flash/a.fields", "table")
    set_mode("a.fields", 0)
    main_host()
      .run_function(() => file_details.make_hard_link("flash/a.bin", "flash/download.fields"))
    _ = update_from(() => {
      _ = reply("DOWNLOAD fields {sum("table")} 5 {sum("new")}\n")
      expect reply(block("table", 0)) == "OFFER {sum(old_image)} {sum("table")} gzip\n"
    })

    expect is_unchanged()
  })
}

test "a block that can't be read from the device's disk is fetched again" {
  with_device(() => {
    (image, index) = (new_image(), each(u32(0), u32(1)))
    interrupt(image)
    result = simulate(
      replay: "error(Disk.read_at, {index + 1}, failed(other))",
      () => update_from(() => {
        expect reply(offer(image)) == requests(image, [index, 2])
        _ = reply(block(image, index) + block(image, 2))
      }),
    )

    expect result.stderr.contains("flash/download") and is_installed(image)
  })
}

test "a download that has a second name and can't be read is begun afresh" {
  with_device(() => {
    main_host().run_function(() => file_details.make_hard_link("flash/a.bin", "flash/download"))

    // The device reads it after `active`, its image and its table.
    result = simulate(replay: "error(Fs.read, 4, failed(other))", () => update_from(() => {
      _ = reply(offer("new"))
      _ = reply(block("new", 0))
    }))

    expect result.stderr.contains("flash/download") and is_installed("new")
    expect read_file("flash/a.bin") == old_image
  })
}

test "the device doesn't switch to a slot that it can't read back, whatever it was promised" {
  with_device(() => {
    write_file("flash/b.bin", "older")
    set_mode("b.bin", 0o200)
    result = update_from(() => {
      _ = reply("DOWNLOAD image {sum("new")} 3 {sum(each("new", ""))}\n")
      _ = reply(block("new", 0))
    })

    expect result.exit_code == 1 and result.stderr.contains("flash/b.bin") and is_unchanged()
  })
}
