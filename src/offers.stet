// Gets a device's download ready to be offered. It waits for what has to be made first, and does
// without what can't be made or is damaged.
import /share/files { File }
import /share/protocol { Refusal }
import ./choice { choose, Device, Step }
import ./jobs { Job }
import ./making { Pair }
import ./state { database, is_plain_image, Parcel, State }

// Returns none if the device is up to date. If its table was offered against an image that was
// `left_plain`, a packed copy that has been made since mustn't lower its limit and so stop it.
pub fn next_step(device: Device, left_plain: File?) -> Step? {
  // The answer is what was chosen for this device, which only does without what couldn't be made or
  // read back.
  claim before choose(_, for_device, failed) {
    for_device == device and every job in failed {
      (job is :pack(file) and file == left_plain)
        or jobs.run(job) returned false
        or find_damage returned some(job)
    }
  }

  // **No damaged file.** All that the update takes has been read back, but for the plain image.
  claim if succeeds and result is some(step) {
    is_usable(step.file) and (if step.then is some(patch) { is_usable(patch) })
  }

  claim if succeeds {
    last choose returned choice and match choice {
      :empty | :needs(_) => false
      :current => result is none
      :download(step) => result == step
    }
  }

  var failed = List<Job>()
  if left_plain is some(image) { failed.push(:pack(image)) }
  loop {
    state = database.state()
    match choose(state, device, failed) {
      :empty => fail Refusal.empty
      :current => return none
      :download(step) => failed.push(find_damage(state, device, step) else return step)

      // The team may publish during this wait, so look at the state again afterward.
      :needs(job) => if not jobs.run(job) { failed.push(job) }
    }
  }
}

// If a file that the update would take is damaged, returns the job to count as failed so that it
// does without. A table is no use without its patch, and nothing can stand in for the plain image.
fn find_damage(state: State, device: Device, step: Step) -> Job? {
  // It only gives up a packed copy that didn't read back, or the patch if a plain file didn't.
  claim if result is some(job) {
    last jobs.is_sound(file) returned false and match job {
      :pack(plain) =>
        file.is_packed() and [step.file, step.then else step.file].has(Parcel { plain, sent: file })
      :compare(_) => not file.is_packed() and not is_plain_image(file)
    }
  }

  for parcel in [step.file, step.then else step.file] {
    if is_plain_image(parcel.sent) or jobs.is_sound(parcel.sent) { continue }
    if parcel.sent.is_packed() { return :pack(parcel.plain) }
    (some(source), some(latest)) = (state.release(device.image), state.latest)
      else panic("a table or a patch is for two releases")
    return :compare(Pair { source, latest })
  }

  none
}

spec fn is_usable(parcel: Parcel) -> Bool {
  is_plain_image(parcel.sent) or jobs.is_sound(parcel.sent) returned true
}
