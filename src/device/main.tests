// These tests run the real device, and play a server whose link is bad or that misbehaves.
import file_details
import io
import random
import tasks
import server/scenarios {
  CommandResult, close, listen_at, main_host, read_file, read_file_bytes, run_command, write_bytes,
  wait, write_file,
}
import /share/files

with scenarios

const old_image = "the old image"

fn with_device(scene: fn()) {
  scenarios.run(main, autostart: false, files: [("flash/a.bin", old_image)], () => {
    listen_at("server", 9000)
    scene()
  })
}

// Runs the device while `serve` plays the server, which then hangs up.
fn update_from(serve: fn()) -> CommandResult {
  (result, _) = tasks.all(
    () => run_command("flash --server 127.0.0.1:9000"),
    () => {
      expect reply("") == "OFFER {sum(old_image)}\n"
      serve()
      close("server")
    },
  )

  result
}

// Sends bytes to the device, and returns what it asks for next.
fn reply(bytes: [u8]) -> Text { write_bytes("server", bytes, 1s).bytes().utf8_lossy() }

fn sum(contents: [u8]) -> Text { checksums.text(checksums.of(contents)) }

// This has three blocks.
fn new_image(seed: Int = 1) -> List<u8> {
  var rng = random.new(seed)
  rng.bytes(2 * 16_384 + 100)
}

fn offer(image: [u8]) -> Text { "DOWNLOAD image {sum(image)} {image.size} {sum(image)}\n" }

fn requests(image: [u8], indexes: [u32]) -> Text {
  indexes.map(index => "BLOCK image {sum(image)} {index}\n").join("")
}

fn checked(file: [u8], index: u32, bytes: [u8]) -> List<u8> {
  concat([
    "BLOCK {bytes.size} {files.block_check(checksums.of(file), index, bytes).hex(8)}\n",
    bytes,
  ])
}

fn block(file: [u8], index: u32) -> List<u8> {
  checked(file, index, file.chunk_up_to(index, 16_384))
}

fn damaged(take bytes: List<u8>) -> List<u8> {
  bytes[100] ^= 1
  bytes
}

fn is_installed(image: [u8]) -> Bool {
  read_file("flash/active") == "b\n" and read_file_bytes("flash/b.bin") == image
}

fn is_unchanged() -> Bool {
  read_file("flash/active") is none and read_file("flash/a.bin") == old_image
}

// The connection is lost in the middle of the last block.
fn interrupt(image: [u8]) {
  result = update_from(() => {
    expect reply(offer(image)) == requests(image, [0, 1, 2])
    _ = reply(block(image, 0) + block(image, 1) + block(image, 2)[..50])
  })

  expect result.exit_code == 1 and result.stderr == "error: the connection was lost, so try again\n"
  expect is_unchanged()
}

test "a download that's cut off goes on from the blocks that arrived" {
  with_device(() => {
    image = new_image()
    interrupt(image)
    result = update_from(() => {
      expect reply(offer(image)) == requests(image, [2])
      _ = reply(block(image, 2))
    })

    expect result.stdout.contains("32868 bytes, of which 32768 were kept from an earlier try")
    expect is_installed(image) and read_file_bytes("flash/download") is none
  })
}

test "a block that was damaged on the device's disk is fetched again" {
  with_device(() => {
    image = new_image()
    interrupt(image)
    write_file(
      "flash/download",
      damaged(read_file_bytes("flash/download") else panic("no journal")),
    )
    _ = update_from(() => {
      expect reply(offer(image)) == requests(image, [0, 2])
      _ = reply(block(image, 0) + block(image, 2))
    })

    expect is_installed(image)
  })
}

test "blocks that are left from another download aren't used" {
  with_device(() => {
    interrupt(new_image(1))
    interrupt(new_image(2))  // This expects all three blocks to be asked for.
  })
}

test "a block that's damaged on its way, or is in the wrong place, is asked for again" {
  with_device(() => {
    image = new_image()
    wrong = if each(true, false) { damaged(block(image, 1)) } else { block(image, 0) }
    _ = update_from(() => {
      _ = reply(offer(image))
      expect reply(block(image, 0) + wrong + block(image, 2)) == requests(image, [1])
      _ = reply(block(image, 1))
    })

    expect is_installed(image)
  })
}

test "the device stops if the server goes silent, withdraws the download or talks nonsense" {
  with_device(() => {
    (answer, message) = each(
      ("", "the server didn't answer in time, so try again"),
      ("ERR missing\n", "the server refused: it no longer has that download"),
      ("BLOCK 4294967295 00000000\n", "the server's reply makes no sense"),
    )
    result = update_from(() => {
      _ = reply(offer("new"))
      _ = reply(answer)
      wait(3m)
    })

    expect result.exit_code == 1 and result.stderr == "error: {message}\n" and is_unchanged()
  })
}

test "the device gives up on a block that's always damaged" {
  with_device(() => {
    image = new_image()[..200]
    result = update_from(() => {
      _ = reply(offer(image))
      for _ in 0..3 { _ = reply(damaged(block(image, 0))) }
    })

    expect result.stderr == "error: a block arrived damaged 3 times\n" and is_unchanged()
  })
}

test "a wrong block that passes its check is neither installed nor kept" {
  with_device(() => {
    result = update_from(() => {
      _ = reply(offer("right"))
      _ = reply(checked("right", 0, "wrong"))
    })

    expect result.stderr == "error: the download has the wrong checksum\n"
    expect is_unchanged() and read_file_bytes("flash/download") is none
  })
}

test "the device doesn't switch to an image that isn't the one it was promised" {
  with_device(() => {
    result = update_from(() => {
      _ = reply("DOWNLOAD image {sum("other")} 5 {sum("promised")}\n")
      _ = reply(block("other", 0))
    })

    expect result.stderr == "error: the new image has the wrong checksum\n" and is_unchanged()
  })
}

test "after a field table, the device fetches nothing but a patch" {
  with_device(() => {
    table_offer = "DOWNLOAD fields {sum("table")} 5 {sum("new")}\n"
    result = update_from(() => {
      expect reply(table_offer) == "BLOCK fields {sum("table")} 0\n"
      expect reply(block("table", 0)) == "OFFER {sum(old_image)} {sum("table")}\n"
      expect reply(each(table_offer, offer("new"))) == ""
    })

    expect result.stderr == "error: the update changed after its field table, so try again\n"
    expect result.exit_code == 1 and is_unchanged() and read_file("flash/a.fields") == "table"
  })
}

test "the device is up to date if the team rolls back to its image after a field table" {
  with_device(() => {
    result = update_from(() => {
      _ = reply("DOWNLOAD fields {sum("table")} 5 {sum("new")}\n")
      _ = reply(block("table", 0))
      _ = reply("CURRENT\n")
    })

    expect result.exit_code == 0 and result.stdout.ends_with("up to date\n") and is_unchanged()
  })
}

// ## Links in the folder

test "a download isn't written into the active slot through a link" {
  with_device(() => {
    main_host().run_function(() => file_details.make_hard_link("flash/a.bin", "flash/download"))
    interrupt(new_image())  // This expects the active slot to be unchanged.
  })
}

test "a download goes on from blocks that a backup has linked to, and leaves the backup alone" {
  with_device(() => {
    image = new_image()
    interrupt(image)
    main_host().run_function(() => file_details.make_hard_link("flash/download", "backup"))
    backup = main_host().run_function(() => io.read("backup"))
    _ = update_from(() => {
      expect reply(offer(image)) == requests(image, [2])
      _ = reply(block(image, 2))
    })

    expect is_installed(image) and read_file_bytes("backup") == backup
  })
}

// ## Files that can't be read

fn set_mode(file: Str, mode: Int) {
  main_host().run_function(() => file_details.chmod("flash/{file}", mode))
}

test "a device that can't read its field table keeps both of its downloads when it's cut off" {
  with_device(() => {
    write_file("flash/a.fields", "table")
    set_mode("a.fields", each(0, 0o200))
    patch = new_image()
    table_offer = "DOWNLOAD fields {sum("table")} 5 {sum("new")}\n"
    patch_offer = "DOWNLOAD patch {sum(patch)} {patch.size} {sum("new")}\n"
    _ = update_from(() => {
      _ = reply(table_offer)
      _ = reply(block("table", 0))
      _ = reply(patch_offer)
      _ = reply(block(patch, 0) + block(patch, 1))
    })

    _ = update_from(() => {
      expect reply(table_offer) == "OFFER {sum(old_image)} {sum("table")}\n"
      expect reply(patch_offer) == "BLOCK patch {sum(patch)} 2\n"
    })
  })
}

test "a table's stand-in isn't written into the active slot through a link" {
  with_device(() => {
    write_file("flash/a.fields", "table")
    set_mode("a.fields", 0)
    main_host()
      .run_function(() => file_details.make_hard_link("flash/a.bin", "flash/download.fields"))
    _ = update_from(() => {
      _ = reply("DOWNLOAD fields {sum("table")} 5 {sum("new")}\n")
      expect reply(block("table", 0)) == "OFFER {sum(old_image)} {sum("table")}\n"
    })

    expect is_unchanged()
  })
}

test "a block that can't be read from the device's disk is fetched again" {
  with_device(() => {
    (image, index) = (new_image(), each(u32(0), u32(1)))
    interrupt(image)
    result = simulate(
      replay: "error(Disk.read_at, {index + 1}, failed(other))",
      () => update_from(() => {
        expect reply(offer(image)) == requests(image, [index, 2])
        _ = reply(block(image, index) + block(image, 2))
      }),
    )

    expect result.stderr.contains("flash/download") and is_installed(image)
  })
}

test "a download that has a second name and can't be read is begun afresh" {
  with_device(() => {
    main_host().run_function(() => file_details.make_hard_link("flash/a.bin", "flash/download"))

    // The device reads it after `active`, its image and its table.
    result = simulate(replay: "error(Fs.read, 4, failed(other))", () => update_from(() => {
      _ = reply(offer("new"))
      _ = reply(block("new", 0))
    }))

    expect result.stderr.contains("flash/download") and is_installed("new")
    expect read_file("flash/a.bin") == old_image
  })
}

test "the device doesn't switch to a slot that it can't read back, whatever it was promised" {
  with_device(() => {
    write_file("flash/b.bin", "older")
    set_mode("b.bin", 0o200)
    result = update_from(() => {
      _ = reply("DOWNLOAD image {sum("new")} 3 {sum(each("new", ""))}\n")
      _ = reply(block("new", 0))
    })

    expect result.exit_code == 1 and result.stderr.contains("flash/b.bin") and is_unchanged()
  })
}
