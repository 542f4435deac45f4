// What a run of the device reports. Its exit code has to say whether it has switched slots.
import tasks
import server/scenarios { CommandResult, host }
import ../helpers { sum }
import ./machines {
  go_back, names, running, small_release, stat, switched, two_releases, update, updated_twice,
  with_programs,
}

with scenarios

test "without --back, a device needs a server's address" {
  with_programs(() => {
    (arguments, problem) = each(
      ("flash", "is needed"),
      ("flash --server nonsense", "has to be HOST:PORT, with both parts"),
    )
    expect host("laptop").run_command(arguments, program: "device")
      == CommandResult { exit_code: 2, stderr: "error: --server {problem}\n" }
  })
}

// ## Failures after the switch

test "a run that has switched succeeds though it can't print, and says what it couldn't" {
  with_programs(() => {
    (first, _) = updated_twice()
    third = small_release(3)
    (arguments, image) = each(("--back", first), ("--server server:8090", third))
    run = host("laptop").start_command("flash {arguments}", "device", has_piped_output: true)
    run.close_output()
    expect run.wait_for_exit(1m) == 0 and running() == image
    expect run.stderr().contains("couldn't print \"slot b is now active, with {sum(image)}\"")
  })
}

test "an update that has switched succeeds though it can't clear away a download" {
  with_programs(() => {
    _ = updated_twice()
    third = small_release(3)
    host("laptop").write_file("flash/download.fields/inside", "kept")
    result = update()
    expect result.exit_code == 0 and result.stdout.ends_with(switched("b", third).stdout)
    expect names(result, "download.fields") and running() == third and stat("download") is none
  })
}

// ## A failing disk

// A crash ends a run as a signal does.
fn was_killed(result: CommandResult) -> Bool { result.exit_code > 128 }

test "whatever fails, an update exits with 0 exactly if it has switched" {
  set_time_limit(120s)
  with_programs(() => {
    (first, second) = two_releases()
    result = simulate(() => update())
    if was_killed(result) or result.stderr.contains("either slot may be active") { return }
    expect running() == if result.exit_code == 0 { second } else { first }
  })
}

fn has_a_sync_failed() -> Bool {
  Disk.sync_yielding.calls.any(call => call.result is :failed(_))
}

test "whichever sync fails, an update's exit code says which slot it will start from" {
  with_programs(() => {
    (first, second) = two_releases()
    host("laptop").set_disk_fault(:error_after(each(0..16)))
    recovers = each(true, false)
    (result, _) = tasks.all(
      () => update(),
      () => {
        deadline = Clock.monotonic() + 300ms  // The update is over by then.
        while Clock.monotonic() < deadline and not has_a_sync_failed() { _ = tasks.sleep(100us) }
        if recovers { host("laptop").set_disk_fault(:ok) }
      },
    )

    if result.stderr.contains("either slot may be active") {
      expect result.exit_code == 1 and not recovers
    } else {
      expect running() == if result.exit_code == 0 { second } else { first }
    }
  })
}

test "a device that meets one failed sync as it goes back stays on its slot" {
  with_programs(() => {
    (first, second) = updated_twice()

    // It syncs its folder, and then a file and the folder for each of the history and `active`.
    host("laptop").set_disk_fault(:error_after(each(0..5)))
    (result, _) = tasks.all(
      () => go_back(),
      () => {
        while not has_a_sync_failed() { _ = tasks.sleep(100us) }
        host("laptop").set_disk_fault(:ok)
      },
    )

    expect result.exit_code == 1 and not result.stderr.contains("either slot may be active")
    expect result.stdout == "" and running() == second
    expect go_back() == switched("b", first)
  })
}

test "a device whose disk goes on failing says if it can't tell which slot it will start from" {
  with_programs(() => {
    (_, second) = updated_twice()
    syncs = each(0..5)
    host("laptop").set_disk_fault(:error_after(syncs))
    result = go_back()
    expect result.exit_code == 1 and result.stdout == ""
    expect result.stderr.contains("either slot may be active") == (syncs == 4)
    if syncs < 4 { expect running() == second }
  })
}
