// What `--back` does, and what it keeps. history.tests has which images it may go to.
import file_details
import io
import tasks
import server/scenarios { host, kill }
import ../firmware
import ./machines {
  downloads, go_back, obstruct, refused, release, release_sample, running, slot, small_release,
  switched, update, updated_twice, with_programs,
}

with scenarios

fn images_and_tables() -> List<List<u8>?> {
  ["a.bin", "b.bin", "a.fields", "b.fields"].map(file => {
    host("laptop").read_file_bytes("flash/{file}")
  })
}

test "a device goes back without a server, and keeps its images and tables" {
  with_programs(() => {
    (first, _) = updated_twice()
    before = images_and_tables()
    kill()
    expect go_back(each("", " --server 127.0.0.1:1", " --server nonsense")) == switched("b", first)
    expect host("laptop").read_file("flash/active") == "b\n" and images_and_tables() == before
  })
}

test "going back again returns to the image that was left" {
  with_programs(() => {
    (first, second) = updated_twice()
    expect go_back() == switched("b", first)
    expect go_back() == switched("a", second) and running() == second
    expect go_back() == switched("b", first) and running() == first
  })
}

test "after going back, a device is patched to the latest, even if that's the image that it left" {
  with_programs(() => {
    (first, second) = updated_twice()
    _ = go_back()
    latest = if each(true, false) { small_release(3) } else { second }
    expect downloads() == ["patch"] and running() == latest and slot("a") == latest
    expect go_back() == switched("b", first)
  })
}

test "a device that was found to be up to date can still go back" {
  with_programs(() => {
    (first, _) = updated_twice()
    expect update().stdout == "up to date\n"
    expect go_back() == switched("b", first)
  })
}

test "going back keeps the blocks of an unfinished download" {
  with_programs(() => {
    (first, second) = updated_twice()
    a = firmware.a()
    release_sample(a)

    // Another device makes the server save what it needs, so the writes after it are the laptop's.
    host("another").write_file("flash/a.bin", second)
    expect downloads("another") == ["image"]
    _ = simulate(replay: "error(Disk.write_at, 4, failed(other))", () => update())
    expect go_back() == switched("b", first)
    expect update().stdout.contains("of which 49152 were kept from an earlier try")
    expect running() == a.image
  })
}

test "a device that's reached through a link can leave an image that it can't read" {
  with_programs(() => {
    laptop = host("laptop")
    laptop.run_function(() => {
      io.make_folders("flash")
      file_details.make_symlink("flash", "link")
    })

    first = release(1)
    expect laptop.run_command("link --server server:8090", program: "device").exit_code == 0
    second = release(2)
    expect laptop.run_command("link --server server:8090", program: "device").exit_code == 0
    expect laptop.read_file("flash/active") == "a\n" and running() == second

    obstruct("a.bin", :folder)
    expect laptop.run_command("link --back", program: "device") == switched("b", first)
    again = laptop.run_command("link --back", program: "device")
    expect again.exit_code == 1 and again.stderr.contains("a.bin") and running() == first
  })
}

// ## Races and failures

test "going back waits for an update, and then undoes it" {
  with_programs(() => {
    (_, second) = updated_twice()
    third = small_release(3)
    host("laptop").set_disk_fault(:slow(1s))
    (updated, result) = tasks.all(
      () => update(),
      () => {
        _ = tasks.sleep(5s)  // The update has its lock by now, and many syncs to go.
        expect running() == second
        go_back()
      },
    )

    expect updated.stdout.ends_with(switched("b", third).stdout)
    expect result == switched("a", second) and running() == second
  })
}

test "two runs that go back at once take turns" {
  with_programs(() => {
    (first, second) = updated_twice()
    results = simulate(only: [], () => tasks.map_index(2, _ => go_back()))
    expect results.has(switched("b", first)) and results.has(switched("a", second))
    expect running() == second
  })
}

test "whatever fails, going back leaves both images whole, and its exit code says which one runs" {
  with_programs(() => {
    (first, second) = updated_twice()
    before = images_and_tables()
    result = simulate(() => go_back())
    if each(true, false) {
      host("laptop").power_loss()
      host("laptop").start()
    }

    expect images_and_tables() == before
    if result.exit_code == 0 {
      if Stdout.write_unbuffered.calls.any(call => call.result is :failed(_)) {
        expect result.stdout == "" and result.stderr.starts_with("couldn't print")
      } else {
        expect result == switched("b", first)
      }

      expect running() == first
    } else if result.exit_code == 1 and not result.stderr.contains("either slot may be active") {
      expect result.stdout == "" and running() == second
    }

    // Wherever it stopped, the way to the other image is still open.
    has_switched = running() == first
    expect go_back() == if has_switched { switched("a", second) } else { switched("b", first) }
  })
}

test "wherever an update stops, going back gives the image that ran before it or is refused" {
  set_time_limit(120s)
  with_programs(() => {
    (first, second) = updated_twice()
    third = small_release(3)
    _ = simulate(() => update())
    host("laptop").power_loss()
    host("laptop").start()

    expected = if running() == third {
      switched("a", second)
    } else if slot("b") == first {
      switched("b", first)
    } else {
      refused()
    }

    expect go_back() == expected
    expect update().exit_code == 0 and running() == third
  })
}

// ## Against a plain model

type Step = publish_first | publish_second | publish_third | update | back
type Steps = List<Step> where it.size <= 16

test "a device that's updated and goes back agrees with a list of the images that it ran" (
  steps: Steps,
) {
  with_programs(() => {
    var latest = small_release(1), ran = List<List<u8>>()
    host("laptop").run_function(() => io.make_folders("flash"))
    for step in steps {
      match step {
        :publish_first => latest = small_release(1)
        :publish_second => latest = small_release(2)
        :publish_third => latest = small_release(3)
        :update => {
          _ = downloads()
          if ran.last() != latest { ran.push(latest) }
        }
        :back if ran.size < 2 => expect go_back() == refused()
        :back => {
          before = ran[ran.size - 2]
          ran.push(before)
          expect go_back() == switched(if ran.size % 2 == 0 { "a" } else { "b" }, before)
        }
      }

      expect running() == ran.last()
    }
  })
}
