// Gets a device's download ready to be offered. It waits for what has to be made first, and does
// without what can't be made or is damaged.
import /share/files { File }
import /share/protocol { Refusal }
import ./choice { choose, Damage, Device, Plan, Setbacks }
import ./jobs
import ./state { database, Parcel }

// Returns none if the device is up to date. If its table was offered against an image that was
// `left_plain`, a packed copy that has been made since mustn't lower its limit and so stop it.
pub fn prepare(device: Device, left_plain: File?) -> Plan? {
  // The answer is what was chosen for this device, which only does without what couldn't be made or
  // read back.
  claim before choose(_, for_device, setbacks) {
    for_device == device
      and setbacks.left_plain == left_plain
      and (every job in setbacks.failed { jobs.run(job) returned false })
      and every damage in setbacks.damaged { find_damage returned some(damage) }
  }

  // **No damaged file.** All that the update takes has been read back, but for the plain image.
  claim if succeeds and result is some(plan) {
    match plan.patching {
      none => not plan.image.sent.is_packed() or was_read_back(plan.image)
      some(patching) => was_read_back(patching.patch)
        and (if patching.table is some(table) { was_read_back(table) })
    }
  }

  claim if succeeds {
    last choose returned choice and match choice {
      :empty | :needs(_) => false
      :current => result is none
      :download(plan) => result == plan
    }
  }

  var setbacks = Setbacks { left_plain }
  loop {
    // The team may publish during any wait, so each round looks at the state again.
    match choose(database.state(), device, setbacks) {
      :empty => fail Refusal.empty
      :current => return none
      :needs(job) => if not jobs.run(job) { setbacks.failed.push(job) }
      :download(plan) => {
        damage = find_damage(plan) else return plan
        setbacks.damaged.push(damage)
      }
    }
  }
}

spec fn was_read_back(parcel: Parcel) -> Bool { jobs.is_sound(parcel.sent) returned true }

// Reads back the files that the update would take, until one is damaged. The plain image isn't
// read, since nothing could stand in for it.
fn find_damage(plan: Plan) -> Damage? {
  // It only gives up a packed copy that didn't read back, or the patch if a plain file didn't.
  claim if result is some(damage) {
    last jobs.is_sound(file) returned false and match damage {
      :packed_copy(plain) => {
        parcel = Parcel { plain, sent: file }
        file.is_packed() and (parcel == plan.first() or parcel == plan.patching?.patch)
      }
      :patch_or_table(pair) => not file.is_packed()
        and plan.patching is some(patching)
        and patching.pair == pair
        and (file == patching.table?.sent or file == patching.patch.sent)
    }
  }

  patching = plan.patching else {
    Parcel { plain, sent } = plan.image
    return if sent.is_packed() and not jobs.is_sound(sent) { :packed_copy(plain) } else { none }
  }

  for needed in [patching.table, some(patching.patch)] {
    Parcel { plain, sent } = needed else continue
    if jobs.is_sound(sent) { continue }
    return if sent.is_packed() { :packed_copy(plain) } else { :patch_or_table(patching.pair) }
  }

  none
}
