// Chooses a device's download from what the server has saved. Nothing here waits or reads a block.
import /share/checksums { Checksum }
import /share/files { File }
import ./jobs { Job }
import ./making { Pair }
import ./state { Comparison, is_patch_between, Parcel, State }

// `image` and `fields` are the checksums of what the device has, both plain.
pub data Device { image: Checksum, fields: Checksum?, can_unpack: Bool }

// How a device gets to the latest `image`. Without `patching`, it fetches all of that.
pub data Plan { image: Parcel, patching: Patching? = none }

// There's a `table` if the device has to fetch that before it can use the patch.
pub data Patching { pair: Pair, table: Parcel?, patch: Parcel }

// The download that's offered now.
pub fn Plan.first(self) -> Parcel {
  claim result == match @patching {
    none => @image
    some(Patching { table: some(table), .. }) => table
    some(Patching { table: none, patch, .. }) => patch
  }

  patching = @patching else return @image
  patching.table else patching.patch
}

// The reasons that one offer has to do without a patch or a packed copy. `left_plain` is an image
// that counted as plain earlier in the same update.
pub data Setbacks { failed: List<Job> = [], damaged: List<Damage> = [], left_plain: File? }

// A table is no use without its patch, so damage to either one, as a plain file, costs the same.
pub type Damage = packed_copy(of: File) | patch_or_table(Pair)

fn Setbacks.rule_out_patch(self, pair: Pair) -> Bool {
  @failed.has(:compare(pair)) or @damaged.has(:patch_or_table(pair))
}

fn Setbacks.rule_out_packing(self, file: File) -> Bool {
  @failed.has(:pack(file)) or @damaged.has(:packed_copy(file)) or @left_plain == file
}

pub type Choice = empty | current | download(Plan) | needs(Job)

pub fn choose(state: State, device: Device, setbacks: Setbacks) -> Choice {
  claim (result is :empty) == (state.latest is none)
  claim (result is :current) == (state.latest?.image.checksum == device.image)
  claim if result is :download(plan) {
    state.latest?.image == plan.image.plain
      and plan.first().sent.size <= plan.image.sent.size
      and as_sent(state, device, setbacks, plan.first().plain) == plan.first()
      and as_sent(state, device, setbacks, plan.image.plain) == plan.image
  }

  // **Plain unless asked,** whatever has been packed for others.
  claim if not device.can_unpack and state.is_valid() and result is :download(plan) {
    not plan.first().sent.is_packed()
  }

  // **An unknown checksum gets the whole image.**
  claim if state.latest is some(latest)
      and result is not :current
      and state.release(device.image) is none {
    match as_sent(state, device, setbacks, latest.image) {
      none => result == :needs(:pack(latest.image))
      some(image) => result == :download(Plan { image })
    }
  }

  // **So does a device for which that's no larger,** with each file counted as it would be sent.
  // Its table counts exactly if it lacks it.
  claim if state.latest is some(latest)
      and result is not :current
      and state.release(device.image) is some(source)
      and as_sent(state, device, setbacks, latest.image) is some(image) {
    pair = Pair { source, latest }
    has_table = device.fields == source.fields.checksum
    is_whole = result == :download(Plan { image })
    match state.comparison(device.image) {
      _ if setbacks.failed.has(:compare(pair)) => is_whole
      _ if setbacks.damaged.has(:patch_or_table(pair)) => is_whole
      none => result == :needs(:compare(pair))
      some(Comparison { patch: none }) => is_whole
      some(Comparison { patch: some(plain_patch) }) => match (
        as_sent(state, device, setbacks, plain_patch),
        as_sent(state, device, setbacks, source.fields),
      ) {
        (none, _) => result == :needs(:pack(plain_patch))
        (some(patch), _) if has_table => if patch.sent.size < image.sent.size {
          result == :download(Plan { image, patching: Patching { pair, table: none, patch } })
        } else {
          is_whole
        }
        (some(_), none) => result == :needs(:pack(source.fields))
        (some(patch), some(table)) => if table.sent.size + patch.sent.size < image.sent.size {
          result == :download(Plan { image, patching: Patching { pair, table, patch } })
        } else {
          is_whole
        }
      }
    }
  }

  // **The right patch.** What's offered is saved and unpacks to its file, and a patch leads from
  // this device's image and table to the latest.
  claim if state.is_valid() and result is :download(plan) {
    file = plan.first()
    state.has_file(file.sent) and file.is_right() and match file.plain.kind {
      :image => file == plan.image
      :map => false
      :fields => state.release(device.image) is some(source)
        and source.image.checksum == device.image
        and file.plain == source.fields
      :patch => state.release(device.image) is some(source)
        and state.latest is some(latest)
        and source.image.checksum == device.image
        and device.fields == source.fields.checksum
        and is_patch_between(file.plain, source, latest)
    }
  }

  latest = state.latest else return :empty
  if device.image == latest.image.checksum { return :current }
  image = as_sent(state, device, setbacks, latest.image) else return :needs(:pack(latest.image))
  whole = Choice.download(Plan { image })

  source = state.release(device.image) else return whole
  pair = Pair { source, latest }
  if setbacks.rule_out_patch(pair) { return whole }
  comparison = state.comparison(device.image) else return :needs(:compare(pair))
  plain_patch = comparison.patch else return whole
  patch = as_sent(state, device, setbacks, plain_patch) else return :needs(:pack(plain_patch))

  var table: Parcel? = none
  if device.fields != source.fields.checksum {
    table = as_sent(state, device, setbacks, source.fields) else return :needs(:pack(source.fields))
  }

  :download(smaller_plan(image, Patching { pair, table, patch }))
}

// Returns none if the file has to be packed first.
fn as_sent(state: State, device: Device, setbacks: Setbacks, file: File) -> Parcel? {
  claim if device.can_unpack
      and not setbacks.failed.has(:pack(file))
      and not setbacks.damaged.has(:packed_copy(file))
      and setbacks.left_plain != file {
    result == state.parcel(file)
  } else {
    result is some(parcel) and parcel.plain == file and parcel.sent == file
  }

  if device.can_unpack and not setbacks.rule_out_packing(file) {
    state.parcel(file)
  } else {
    Parcel { plain: file, sent: file }
  }
}

fn smaller_plan(image: Parcel, patching: Patching) -> Plan {
  // **Never more than the image.** A patch is only used if all that it takes is smaller.
  spec is_smaller = patching.patch.sent.size + (patching.table?.sent.size else 0) < image.sent.size
  claim result.first().sent.size <= image.sent.size
  claim result == if is_smaller { Plan { image, patching } } else { Plan { image } }

  var size: Int = patching.patch.sent.size
  if patching.table is some(table) { size += table.sent.size }
  if size < image.sent.size { Plan { image, patching } } else { Plan { image } }
}

// **Saying `gzip` never takes more bytes,** and leads to the same image, whichever files couldn't
// be packed. This compares two devices that differ in nothing else, between two changes to the
// store.
pub proof fn gzip_takes_no_more(
  state: State,
  image: Checksum,
  fields: Checksum?,
  setbacks: Setbacks,
) {
  require state.is_valid()
  claim if choose(state, Device { image, fields, can_unpack: false }, setbacks) is :download(plain)
      and choose(state, Device { image, fields, can_unpack: true }, setbacks) is :download(packed) {
    packed.image.plain == plain.image.plain
      and update_size(state, Device { image, fields, can_unpack: true }, setbacks, packed.first())
        <= update_size(state, Device { image, fields, can_unpack: false }, setbacks, plain.first())
  }
}

// The bytes of the `first` download, and of the one that follows if that's a table.
fn update_size(state: State, device: Device, setbacks: Setbacks, first: Parcel) -> Int {
  with_table = Device { ..device, fields: first.plain.checksum }
  if first.plain.kind is :fields and choose(state, with_table, setbacks) is :download(second) {
    first.sent.size + second.first().sent.size
  } else {
    first.sent.size
  }
}
