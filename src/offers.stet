// Decides what a device should download.
import /share/checksums { Checksum }
import /share/files { File }
import /share/protocol { Offer, Refusal }
import ./jobs { Job }
import ./making { Pair }
import ./state { database, Comparison, is_patch_between, is_plain_image, Parcel, State }

// `image` and `fields` are the checksums of what the device has, both plain.
pub data Device { image: Checksum, fields: Checksum?, can_unpack: Bool }

// One connection's update, which takes a second offer if its first was a field table.
pub type Update { progress: Progress? = none }

// The device with `image` was offered `table`, which brings its downloads to `total` bytes.
// `left_plain` is the latest image, if that counted as plain though the device can unpack.
data Progress { image: Checksum, table: Checksum, total: Size, left_plain: File? }

// A download, and the image that it leads to. `then` is the patch that follows a field table.
data Step { file: Parcel, then: Parcel? = none, latest: Parcel }

pub fn Update.new() -> Update {
  claim result.progress is none

  Update {}
}

pub fn Update.offer_for(edit self, device: Device) -> Offer {
  // Every download that's offered is this device's next step, and has been counted.
  claim before next_step(for_device, left_plain) {
    for_device == device and left_plain == (old self).progress_of(device)?.left_plain
  }

  claim before Update.offer(_, for_device, step) {
    for_device == device and last next_step returned next and next == step
  }

  claim if succeeds {
    (result is :current and next_step returned none)
      or (last Update.offer returned offer and offer == result)
  }

  @offer(device, next_step(device, @progress_of(device)?.left_plain) else return :current)
}

// The team may have published since the device was offered its table. If the rest would now take
// the update past the whole image, it's withdrawn, as a patch is that a release has overtaken.
fn Update.offer(edit self, device: Device, step: Step) -> Offer {
  // **Never more than the image,** counting the tables that the device has come back with, and each
  // file as it's sent. Nothing else is refused.
  spec total = (old self).fetched(device) + step.file.sent.size
  claim succeeds == (total <= step.latest.sent.size)
  claim if succeeds {
    result == :download(step.file.sent, step.latest.plain.checksum)
  }

  // Only the same device, coming back with the table that it was just offered, has fetched any.
  claim if succeeds {
    every next: Device {
      goes_on = step.file.plain.kind is :fields
        and next.image == device.image
        and next.fields == step.file.plain.checksum
      @fetched(next) == if goes_on { total } else { 0 }
    }
  }

  // An image is only left plain for the next offer if that's how it counted in this one.
  claim if succeeds and @progress?.left_plain is some(image) {
    image == step.latest.plain and not step.latest.sent.is_packed()
  }

  Step { file, latest, .. } = step
  fetched = @fetched(device)
  if fetched + file.sent.size > latest.sent.size { fail Refusal.missing }
  @progress = if file.plain.kind is :fields {
    Progress {
      image: device.image,
      table: file.plain.checksum,
      total: fetched + file.sent.size,
      left_plain: if device.can_unpack and not latest.sent.is_packed() {
        latest.plain
      } else {
        none
      },
    }
  } else {
    none
  }

  :download(file.sent, latest.plain.checksum)
}

// A caller that doesn't come back with the table that it was offered is beginning another update.
fn Update.progress_of(self, device: Device) -> Progress? {
  progress = try @progress
  if device.image == progress.image and device.fields == progress.table { progress } else { none }
}

fn Update.fetched(self, device: Device) -> Size { @progress_of(device)?.total else 0 }

// Returns none if the device is up to date. If its table was offered against an image that was
// `left_plain`, a packed copy that has been made since mustn't lower its limit and so stop it.
fn next_step(device: Device, left_plain: File?) -> Step? {
  // The answer is what was chosen for this device, which only does without what couldn't be made or
  // read back.
  claim before choose(_, for_device, failed) {
    for_device == device and every job in failed {
      (job is :pack(file) and file == left_plain)
        or jobs.run(job) returned false
        or find_damage returned some(job)
    }
  }

  // **No damaged file.** All that the update takes has been read back, but for the plain image.
  claim if succeeds and result is some(step) {
    is_usable(step.file) and (if step.then is some(patch) { is_usable(patch) })
  }

  claim if succeeds {
    last choose returned choice and match choice {
      :empty | :needs(_) => false
      :current => result is none
      :download(step) => result == step
    }
  }

  var failed = List<Job>()
  if left_plain is some(image) { failed.push(:pack(image)) }
  loop {
    state = database.state()
    match choose(state, device, failed) {
      :empty => fail Refusal.empty
      :current => return none
      :download(step) => failed.push(find_damage(state, device, step) else return step)

      // The team may publish during this wait, so look at the state again afterward.
      :needs(job) => if not jobs.run(job) { failed.push(job) }
    }
  }
}

// If a file that the update would take is damaged, returns the job to count as failed so that it
// does without. A table is no use without its patch, and nothing can stand in for the plain image.
fn find_damage(state: State, device: Device, step: Step) -> Job? {
  // It only gives up a packed copy that didn't read back, or the patch if a plain file didn't.
  claim if result is some(job) {
    last jobs.is_sound(file) returned false and match job {
      :pack(plain) =>
        file.is_packed() and [step.file, step.then else step.file].has(Parcel { plain, sent: file })
      :compare(_) => not file.is_packed() and not is_plain_image(file)
    }
  }

  for parcel in [step.file, step.then else step.file] {
    if is_plain_image(parcel.sent) or jobs.is_sound(parcel.sent) { continue }
    if parcel.sent.is_packed() { return :pack(parcel.plain) }
    (some(source), some(latest)) = (state.release(device.image), state.latest)
      else panic("a table or a patch is for two releases")
    return :compare(Pair { source, latest })
  }

  none
}

spec fn is_usable(parcel: Parcel) -> Bool {
  is_plain_image(parcel.sent) or jobs.is_sound(parcel.sent) returned true
}

type Choice = empty | current | download(Step) | needs(Job)

// This does without whatever the `failed` jobs would have made.
fn choose(state: State, device: Device, failed: [Job]) -> Choice {
  claim (result is :empty) == (state.latest is none)
  claim (result is :current) == (state.latest?.image.checksum == device.image)
  claim if result is :download(step) {
    state.latest?.image == step.latest.plain
      and step.file.sent.size <= step.latest.sent.size
      and as_sent(state, device, failed, step.file.plain) == step.file
      and as_sent(state, device, failed, step.latest.plain) == step.latest
  }

  // **Plain unless asked,** whatever has been packed for others.
  claim if not device.can_unpack and state.is_valid() and result is :download(step) {
    not step.file.sent.is_packed()
  }

  // **An unknown checksum gets the whole image.**
  claim if state.latest is some(latest)
      and result is not :current
      and state.release(device.image) is none {
    match as_sent(state, device, failed, latest.image) {
      none => result == :needs(:pack(latest.image))
      some(image) => result is :download(step) and step.file == image
    }
  }

  // **So does a device for which that's no larger,** with each file counted as it would be sent.
  // Its table counts exactly if it lacks it.
  claim if state.latest is some(latest)
      and result is not :current
      and state.release(device.image) is some(source)
      and as_sent(state, device, failed, latest.image) is some(image) {
    has_table = device.fields == source.fields.checksum
    is_whole = result is :download(step) and step.file == image
    match state.comparison(device.image) {
      _ if failed.has(:compare(Pair { source, latest })) => is_whole
      none => result == :needs(:compare(Pair { source, latest }))
      some(Comparison { patch: none }) => is_whole
      some(Comparison { patch: some(plain_patch) }) => match (
        as_sent(state, device, failed, plain_patch),
        as_sent(state, device, failed, source.fields),
      ) {
        (none, _) => result == :needs(:pack(plain_patch))
        (some(patch), _) if has_table => if patch.sent.size < image.sent.size {
          result is :download(step) and step.file == patch
        } else {
          is_whole
        }
        (some(_), none) => result == :needs(:pack(source.fields))
        (some(patch), some(table)) => if table.sent.size + patch.sent.size < image.sent.size {
          result is :download(step) and step.file == table and step.then == patch
        } else {
          is_whole
        }
      }
    }
  }

  // **The right patch.** What's offered is saved and unpacks to its file, and a patch leads from
  // this device's image and table to the latest.
  claim if state.is_valid() and result is :download(step) {
    state.has_file(step.file.sent) and step.file.is_right() and match step.file.plain.kind {
      :image => step.file == step.latest
      :map => false
      :fields => state.release(device.image) is some(source)
        and source.image.checksum == device.image
        and step.file.plain == source.fields
      :patch => state.release(device.image) is some(source)
        and state.latest is some(latest)
        and source.image.checksum == device.image
        and device.fields == source.fields.checksum
        and is_patch_between(step.file.plain, source, latest)
    }
  }

  latest = state.latest else return :empty
  if device.image == latest.image.checksum { return :current }
  image = as_sent(state, device, failed, latest.image) else return :needs(:pack(latest.image))
  whole = Choice.download(Step { file: image, latest: image })

  source = state.release(device.image) else return whole
  if failed.has(:compare(Pair { source, latest })) { return whole }
  comparison = state.comparison(device.image) else return :needs(:compare(Pair { source, latest }))
  plain_patch = comparison.patch else return whole
  patch = as_sent(state, device, failed, plain_patch) else return :needs(:pack(plain_patch))

  var missing: Parcel? = none
  if device.fields != source.fields.checksum {
    missing = as_sent(state, device, failed, source.fields) else return :needs(:pack(source.fields))
  }

  file = next_download(image, patch, missing)
  :download(Step { file, then: if file == missing { patch } else { none }, latest: image })
}

// Returns none if the file has to be packed first.
fn as_sent(state: State, device: Device, failed: [Job], file: File) -> Parcel? {
  claim if device.can_unpack and not failed.has(:pack(file)) {
    result == state.parcel(file)
  } else {
    result is some(parcel) and parcel.plain == file and parcel.sent == file
  }

  if device.can_unpack and not failed.has(:pack(file)) {
    state.parcel(file)
  } else {
    Parcel { plain: file, sent: file }
  }
}

// A device that's missing its field table has to fetch that before it can use the patch.
fn next_download(image: Parcel, patch: Parcel, missing: Parcel?) -> Parcel {
  // **Never more than the image.** A patch is only used if all that it takes is smaller.
  spec is_smaller = patch.sent.size + (missing?.sent.size else 0) < image.sent.size
  claim result.sent.size <= image.sent.size
  claim result == if is_smaller { missing else patch } else { image }

  match missing {
    none => if patch.sent.size < image.sent.size { patch } else { image }
    some(table) => if table.sent.size + patch.sent.size < image.sent.size { table } else { image }
  }
}

// **Saying `gzip` never takes more bytes,** and leads to the same image, whichever files couldn't
// be packed. This compares two devices that differ in nothing else, between two changes to the
// store.
pub proof fn gzip_takes_no_more(state: State, image: Checksum, fields: Checksum?, failed: [Job]) {
  require state.is_valid()
  claim if choose(state, Device { image, fields, can_unpack: false }, failed) is :download(plain)
      and choose(state, Device { image, fields, can_unpack: true }, failed) is :download(packed) {
    packed.latest.plain == plain.latest.plain
      and update_size(state, Device { image, fields, can_unpack: true }, failed, packed)
        <= update_size(state, Device { image, fields, can_unpack: false }, failed, plain)
  }
}

// The bytes of the `first` download, and of the one that follows if that's a table.
fn update_size(state: State, device: Device, failed: [Job], first: Step) -> Int {
  with_table = Device { ..device, fields: first.file.plain.checksum }
  if first.file.plain.kind is :fields and choose(state, with_table, failed) is :download(second) {
    first.file.sent.size + second.file.sent.size
  } else {
    first.file.sent.size
  }
}
