// Chooses a device's download from what the server has saved. Nothing here waits or reads a block.
import /share/checksums { Checksum }
import /share/files { File }
import ./jobs { Job }
import ./making { Pair }
import ./state { Comparison, is_patch_between, Parcel, State }

// `image` and `fields` are the checksums of what the device has, both plain.
pub data Device { image: Checksum, fields: Checksum?, can_unpack: Bool }

// A download, and the image that it leads to. `then` is the patch that follows a field table.
pub data Step { file: Parcel, then: Parcel? = none, latest: Parcel }

pub type Choice = empty | current | download(Step) | needs(Job)

// This does without whatever the `failed` jobs would have made.
pub fn choose(state: State, device: Device, failed: [Job]) -> Choice {
  claim (result is :empty) == (state.latest is none)
  claim (result is :current) == (state.latest?.image.checksum == device.image)
  claim if result is :download(step) {
    state.latest?.image == step.latest.plain
      and step.file.sent.size <= step.latest.sent.size
      and as_sent(state, device, failed, step.file.plain) == step.file
      and as_sent(state, device, failed, step.latest.plain) == step.latest
  }

  // **Plain unless asked,** whatever has been packed for others.
  claim if not device.can_unpack and state.is_valid() and result is :download(step) {
    not step.file.sent.is_packed()
  }

  // **An unknown checksum gets the whole image.**
  claim if state.latest is some(latest)
      and result is not :current
      and state.release(device.image) is none {
    match as_sent(state, device, failed, latest.image) {
      none => result == :needs(:pack(latest.image))
      some(image) => result is :download(step) and step.file == image
    }
  }

  // **So does a device for which that's no larger,** with each file counted as it would be sent.
  // Its table counts exactly if it lacks it.
  claim if state.latest is some(latest)
      and result is not :current
      and state.release(device.image) is some(source)
      and as_sent(state, device, failed, latest.image) is some(image) {
    has_table = device.fields == source.fields.checksum
    is_whole = result is :download(step) and step.file == image
    match state.comparison(device.image) {
      _ if failed.has(:compare(Pair { source, latest })) => is_whole
      none => result == :needs(:compare(Pair { source, latest }))
      some(Comparison { patch: none }) => is_whole
      some(Comparison { patch: some(plain_patch) }) => match (
        as_sent(state, device, failed, plain_patch),
        as_sent(state, device, failed, source.fields),
      ) {
        (none, _) => result == :needs(:pack(plain_patch))
        (some(patch), _) if has_table => if patch.sent.size < image.sent.size {
          result is :download(step) and step.file == patch
        } else {
          is_whole
        }
        (some(_), none) => result == :needs(:pack(source.fields))
        (some(patch), some(table)) => if table.sent.size + patch.sent.size < image.sent.size {
          result is :download(step) and step.file == table and step.then == patch
        } else {
          is_whole
        }
      }
    }
  }

  // **The right patch.** What's offered is saved and unpacks to its file, and a patch leads from
  // this device's image and table to the latest.
  claim if state.is_valid() and result is :download(step) {
    state.has_file(step.file.sent) and step.file.is_right() and match step.file.plain.kind {
      :image => step.file == step.latest
      :map => false
      :fields => state.release(device.image) is some(source)
        and source.image.checksum == device.image
        and step.file.plain == source.fields
      :patch => state.release(device.image) is some(source)
        and state.latest is some(latest)
        and source.image.checksum == device.image
        and device.fields == source.fields.checksum
        and is_patch_between(step.file.plain, source, latest)
    }
  }

  latest = state.latest else return :empty
  if device.image == latest.image.checksum { return :current }
  image = as_sent(state, device, failed, latest.image) else return :needs(:pack(latest.image))
  whole = Choice.download(Step { file: image, latest: image })

  source = state.release(device.image) else return whole
  if failed.has(:compare(Pair { source, latest })) { return whole }
  comparison = state.comparison(device.image) else return :needs(:compare(Pair { source, latest }))
  plain_patch = comparison.patch else return whole
  patch = as_sent(state, device, failed, plain_patch) else return :needs(:pack(plain_patch))

  var missing: Parcel? = none
  if device.fields != source.fields.checksum {
    missing = as_sent(state, device, failed, source.fields) else return :needs(:pack(source.fields))
  }

  file = next_download(image, patch, missing)
  :download(Step { file, then: if file == missing { patch } else { none }, latest: image })
}

// Returns none if the file has to be packed first.
fn as_sent(state: State, device: Device, failed: [Job], file: File) -> Parcel? {
  claim if device.can_unpack and not failed.has(:pack(file)) {
    result == state.parcel(file)
  } else {
    result is some(parcel) and parcel.plain == file and parcel.sent == file
  }

  if device.can_unpack and not failed.has(:pack(file)) {
    state.parcel(file)
  } else {
    Parcel { plain: file, sent: file }
  }
}

// A device that's missing its field table has to fetch that before it can use the patch.
fn next_download(image: Parcel, patch: Parcel, missing: Parcel?) -> Parcel {
  // **Never more than the image.** A patch is only used if all that it takes is smaller.
  spec is_smaller = patch.sent.size + (missing?.sent.size else 0) < image.sent.size
  claim result.sent.size <= image.sent.size
  claim result == if is_smaller { missing else patch } else { image }

  match missing {
    none => if patch.sent.size < image.sent.size { patch } else { image }
    some(table) => if table.sent.size + patch.sent.size < image.sent.size { table } else { image }
  }
}

// **Saying `gzip` never takes more bytes,** and leads to the same image, whichever files couldn't
// be packed. This compares two devices that differ in nothing else, between two changes to the
// store.
pub proof fn gzip_takes_no_more(state: State, image: Checksum, fields: Checksum?, failed: [Job]) {
  require state.is_valid()
  claim if choose(state, Device { image, fields, can_unpack: false }, failed) is :download(plain)
      and choose(state, Device { image, fields, can_unpack: true }, failed) is :download(packed) {
    packed.latest.plain == plain.latest.plain
      and update_size(state, Device { image, fields, can_unpack: true }, failed, packed)
        <= update_size(state, Device { image, fields, can_unpack: false }, failed, plain)
  }
}

// The bytes of the `first` download, and of the one that follows if that's a table.
fn update_size(state: State, device: Device, failed: [Job], first: Step) -> Int {
  with_table = Device { ..device, fields: first.file.plain.checksum }
  if first.file.plain.kind is :fields and choose(state, with_table, failed) is :download(second) {
    first.file.sent.size + second.file.sent.size
  } else {
    first.file.sent.size
  }
}
