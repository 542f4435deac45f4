// A device goes back only to an image that was checked, which its history has to show.
import io
import server/scenarios { host }
import ../helpers { sum }
import ./machines {
  damage, downloads, flash_files, go_back, kinds_downloaded, names, Obstacle, obstruct, refused,
  release, release_noise, remove, running, slot, small_release, switched, update,
  update_with_failing_read, updated_twice, with_programs,
}

with scenarios

test "an update saves the checksums of the image that it installs and of any that it leaves" {
  with_programs(() => {
    first = release(1)
    _ = downloads()
    expect host("laptop").read_file("flash/b.history") == "{sum(first)} checked\n"

    second = release(2)
    _ = downloads()
    expect host("laptop").read_file("flash/a.history") == "{sum(second)} {sum(first)} checked\n"
  })
}

// ## Images that it didn't install

test "a blank device can't go back, even after its first update" {
  with_programs(() => {
    missing = go_back()
    expect missing.exit_code == 1 and missing.stdout == "" and missing.stderr.contains("flash")
    expect host("laptop").run_function(() => io.stat("flash")) is none

    host("laptop").run_function(() => io.make_folders("flash"))
    expect go_back() == refused()

    if each(true, false) { host("laptop").write_file("flash/a.bin", "") }
    first = release(1)
    _ = downloads()
    expect go_back() == refused() and running() == first
  })
}

test "a device from the factory can go back once it has been patched, but not after a whole image" {
  with_programs(() => {
    published = release(1)
    first = each(published, copy "never published".bytes)
    host("laptop").write_file("flash/a.bin", first)
    expect go_back() == refused() and running() == first

    second = release(2)
    expect update().exit_code == 0 and slot("b") == second
    expect go_back() == if first == published { switched("a", first) } else { refused() }
  })
}

test "a device doesn't go back to a factory image that was erased or cut short" {
  with_programs(() => {
    (first, third) = (release(1), release(3))
    host("laptop")
      .write_file("flash/a.bin", each(List.filled(4_096, u8(0xff)), copy first[..1_000]))
    expect downloads() == ["image"]
    expect go_back() == refused() and running() == third
  })
}

test "a device goes back to a published image that was put in its active slot by hand" {
  with_programs(() => {
    (first, _) = updated_twice()
    host("laptop").write_file("flash/a.bin", first)
    expect downloads() == ["fields", "patch"]
    expect go_back() == switched("a", first)
  })
}

test "after a whole image, a device goes back only to a sound image that it had switched to" {
  with_programs(() => {
    (first, second) = updated_twice()
    third = small_release(3)
    origin = each("update", "factory", "hand")
    if origin == "factory" {
      for file in flash_files { remove(file) }
    }

    if origin != "update" {
      host("laptop").write_file("flash/a.bin", if origin == "hand" { third } else { first })
    }

    latest = release_noise()
    expect downloads() == ["image"]
    if origin == "update" {
      expect go_back() == switched("a", second)
    } else {
      expect go_back() == refused() and running() == latest
    }
  })
}

// ## Damaged images

test "a device doesn't go back to an image that's damaged, gone or can't be read" {
  with_programs(() => {
    (first, second) = updated_twice()
    laptop = host("laptop")
    if each(true, false) {
      laptop.write_file("flash/b.bin", each(first[1..], first[..0], second[..]))
      expect go_back() == refused()
    } else {
      if each(true, false) { obstruct("b.bin", each(Obstacle.all)) } else { remove("b.bin") }

      result = go_back()
      expect result.exit_code == 1 and result.stdout == "" and names(result, "b.bin")
    }

    expect running() == second
  })
}

test "a device can leave an image that was damaged while it ran, and doesn't return to it" {
  with_programs(() => {
    (first, second) = updated_twice()
    host("laptop").write_file("flash/a.bin", second[1..])
    if each(true, false) { expect go_back() == switched("b", first) } else { _ = downloads() }
    expect go_back() == refused()
  })
}

test "a device goes back to a damaged image once that has been put right" {
  with_programs(() => {
    (_, second) = updated_twice()
    host("laptop").write_file("flash/a.bin", second[1..])
    expect downloads() == ["image"] and go_back() == refused()
    host("laptop").write_file("flash/a.bin", second)
    expect go_back() == switched("a", second)
  })
}

test "a device goes back to an image that it couldn't read when it left it" {
  with_programs(() => {
    (_, second) = updated_twice()
    _ = small_release(3)
    expect kinds_downloaded(update_with_failing_read(2)) == ["image"]
    expect go_back() == switched("a", second)
  })
}

// ## Lost and older histories

// A program without --back never kept one.
test "a device without its history goes back only after an update, to an image that it patched" {
  with_programs(() => {
    (_, second) = updated_twice()
    match each("removed", "garbled", "cut short", "never kept") {
      "removed" => remove("a.history")
      "garbled" => host("laptop").write_file("flash/a.history", "damaged")
      "cut short" => host("laptop").write_file("flash/a.history", sum(second)[..30])
      else => for file in ["a.history", "b.history"] { remove(file) }
    }

    expect go_back() == refused() and running() == second
    third = small_release(3)
    if each(true, false) {
      damage("a.bin")
      expect downloads() == ["image"]
      expect go_back() == refused() and running() == third
    } else {
      expect downloads() == ["patch"] and running() == third
      expect go_back() == switched("a", second)
    }
  })
}

// The first program with --back recorded whatever it left, in a history of just two checksums.
test "a history that an older program saved leads back only to an image that was switched to" {
  with_programs(() => {
    (_, second) = updated_twice()
    is_damaged = each(true, false)
    if is_damaged { damage("a.bin") }
    third = small_release(3)
    _ = downloads()
    host("laptop").write_file("flash/b.history", "{sum(third)} {sum(slot("a") else [])}\n")
    if is_damaged {
      if each(true, false) { remove("a.history") }
      expect go_back() == refused() and running() == third
    } else {
      expect go_back() == switched("a", second) and go_back() == switched("b", third)
    }
  })
}

// ## Against a plain model

// What can happen to the active slot between two runs.
type Mishap = flipped_bit | erased | replaced_by_hand | lost_history

// A round is some mishaps, and then an update to a new release, or going back.
type Run = update_to_sample | update_to_noise | back
type Mishaps = List<Mishap> where it.size <= 3
type Rounds = List<(Mishaps, Run)> where it.size <= 6

test "whatever happens to a device, it goes back exactly if the bytes there were checked" (
  rounds: Rounds,
) {
  with_programs(() => {
    first = small_release(1)
    host("laptop").write_file("flash/a.bin", first)

    // These are the bytes that were checked for each slot, as far as the device can still know.
    var active = "a", spare = "b", here: List<u8>? = none, there: List<u8>? = none
    for number, (mishaps, run) in rounds + [([], :back)] {
      for mishap in mishaps {
        match mishap {
          :flipped_bit => damage("{active}.bin")
          :erased => host("laptop").write_file("flash/{active}.bin", List.filled(4_096, u8(0xff)))
          :replaced_by_hand => host("laptop").write_file("flash/{active}.bin", first)
          :lost_history => {
            remove("{active}.history")
            (here, there) = (none, none)
          }
        }
      }

      before = running()
      if run is :back {
        if there is none or there != slot(spare) {
          expect go_back() == refused() and running() == before
          continue
        }

        expect go_back() == switched(spare, there else [])
        swap(edit here, edit there)
      } else {
        latest = if run is :update_to_noise {
          release_noise(seed: number)
        } else {
          small_release(number + 2)
        }

        there = if downloads().has("patch") { before } else { here }
        here = latest
      }

      swap(edit active, edit spare)
      expect running() == here
    }
  })
}
