// Updates of a device that has a file which it can't read or write, or which is a link.
import file_details
import io
import server/scenarios { CommandResult, host }
import ./machines {
  flash_files, kinds_downloaded, names, Obstacle, obstruct, release, remove, running, slot,
  small_release, stat, two_releases, update, update_with_failing_read, with_programs,
}

with scenarios

// ## Files that it can't read

test "a device that can't tell which slot is active writes neither" {
  with_programs(() => {
    _ = release(1)
    host("laptop").write_file("flash/active", "c")
    expect update().exit_code == 1 and slot("a") is none and slot("b") is none
  })
}

test "a device that can't read `active` writes neither slot" {
  with_programs(() => {
    (first, _) = two_releases()
    result = update_with_failing_read(1)
    expect result.exit_code == 1 and names(result, "active")
    expect slot("a") == first and slot("b") is none
  })
}

test "a device that can't read its field table gets the table and the patch" {
  with_programs(() => {
    (first, second) = two_releases()
    result = update_with_failing_read(3)
    expect result.exit_code == 0 and names(result, "a.fields")
    expect kinds_downloaded(result) == ["fields", "patch"]
    expect running() == second and slot("b") == second and slot("a") == first
  })
}

test "a device with a folder in its image's place gets the whole image" {
  with_programs(() => {
    (_, second) = two_releases()
    laptop = host("laptop")
    remove("a.bin")
    laptop.write_file("flash/a.bin/inside", "kept")

    result = update()
    expect result.exit_code == 0 and names(result, "a.bin")
    expect kinds_downloaded(result) == ["image"] and running() == second and slot("b") == second
    expect laptop.run_function(() => io.list_names("flash/a.bin")) == ["inside"]
    expect laptop.read_file("flash/a.bin/inside") == "kept"
    expect update() == CommandResult { exit_code: 0, stdout: "up to date\n" }
  })
}

test "whatever keeps a device from its image or its table, it updates as one that lacks them" {
  with_programs(() => {
    (_, second) = two_releases()
    (unreadable, obstacle) = (each("a.bin", "a.fields", "a.bin a.fields"), each(Obstacle.all))
    for file in ["a.bin", "a.fields"] {
      if unreadable.contains(file) {
        obstruct(file, obstacle)
      } else {
        contents = host("laptop").read_file_bytes("flash/{file}") else panic("no {file}")
        host("lacking").write_file("flash/{file}", contents)
      }
    }

    before = (stat("a.bin"), stat("a.fields"))
    result = update()
    expect result.exit_code == 0 and result.stdout == update("lacking").stdout
    expect flash_files.filter(file => names(result, file)).join(" ") == unreadable
    expect running() == second and (stat("a.bin"), stat("a.fields")) == before
    expect stat("download") is none and stat("download.fields") is none
    expect update() == CommandResult { exit_code: 0, stdout: "up to date\n" }
  })
}

test "whichever read fails, an update only stops if it was of `active` or of the new image" {
  with_programs(() => {
    (first, second) = two_releases()
    (number, file) = each((1, "active"), (2, "a.bin"), (3, "a.fields"), (4, "b.bin"))
    result = update_with_failing_read(number)
    stops = file is "active" | "b.bin"
    expect result.exit_code == Int(stops) and names(result, file) and slot("a") == first
    expect running() == if stops { first } else { second }
  })
}

test "whatever else fails, a device that can't read a file never writes its active image" {
  set_time_limit(120s)
  with_programs(() => {
    (_, second) = two_releases()
    obstruct(each("a.bin", "a.fields"), :write_only)
    before = stat("a.bin")
    result = simulate(() => update())

    expect stat("a.bin") == before
    has_switched = host("laptop").read_file("flash/active") != "a\n"
    expect if has_switched { running() == second } else { result.exit_code != 0 }
    expect update().exit_code == 0 and running() == second
  })
}

// ## Files that it can't write

test "an update stops at a file that it can't write" {
  with_programs(() => {
    (first, _) = two_releases()
    file = each("a.fields", "b.bin", "b.fields", "b.history", "download")
    host("laptop").write_file("flash/{file}", "stale")
    host("laptop").run_function(() => file_details.chmod("flash/{file}", 0o400))
    result = update()
    expect result.exit_code == 1 and names(result, file) and running() == first
  })
}

// ## Links

test "an update stops if the active image or its table is a symbolic link" {
  with_programs(() => {
    (first, _) = two_releases()
    link = each("a.bin", "a.fields")
    host("laptop").write_file("flash/b.bin", first)
    host("laptop").run_function(() => {
      flash = io.Folder.open_to_edit("flash")
      flash.remove(link)
      file_details.make_symlink_below(flash, link, "b.bin")
    })

    result = update()
    expect result.exit_code == 1 and names(result, link) and slot("b") == first
  })
}

test "whichever two of a device's files are linked, an update leaves the active slot alone" {
  with_programs(() => {
    (first, second) = (small_release(1), small_release(2))
    (link, target, is_hard) = (each(flash_files), each(flash_files), each(true, false))
    if link == target or [link, target].sorted() == ["a.bin", "active"] { return }

    // If one of the two is the active slot or names it, both have its contents.
    laptop = host("laptop")
    laptop.write_file("flash/a.bin", first)
    laptop.write_file("flash/active", "a\n")
    laptop.run_function(() => {
      flash = io.Folder.open_to_edit("flash")
      if flash.exists(link) { flash.rename(link, target) }
      if not flash.exists(target) { flash.save(target, "") }
      if is_hard {
        file_details.make_hard_link_in(flash, target, link)
      } else {
        file_details.make_symlink_below(flash, link, target)
      }
    })

    // A symbolic link may stop the update, but a file's second name doesn't.
    result = update()
    expect laptop.run_function(() => io.read("flash/a.bin")) == first
    if result.exit_code == 0 {
      expect running() == second
    } else {
      expect not is_hard and laptop.run_function(() => io.read("flash/active")) == "a\n"
    }
  })
}
