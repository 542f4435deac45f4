// Decides what a device should download. A patch is made when the first device needs it, and saved
// for the others.
import cores
import error
import tasks
import server/rules
import server/store
import server/work_queue
import /share/checksums { Checksum }
import /share/files { File }
import /share/patches
import /share/protocol { Offer, Refusal }
import ./matching
import ./state { database, Comparison, Finding, is_patch_between, Release, State, Upload }

const max_wait_for_patch = 45s

// One connection's update, which takes a second offer if its first was a field table.
pub type Update { progress: Progress? = none }

// The device with `image` was offered `table`, which brings its downloads to `total` bytes.
data Progress { image: Checksum, table: Checksum, total: Size }

// A download, and the image that it leads to.
data Step { file: File, latest: File }

pub fn Update.new() -> Update {
  claim result.progress is none

  Update {}
}

// `image` and `fields` are the checksums of what the device has.
pub fn Update.offer_for(edit self, image: Checksum, fields: Checksum?) -> Offer {
  // Every download that's offered is this device's next step, and has been counted.
  claim before next_step(for_image, for_fields) { for_image == image and for_fields == fields }
  claim before Update.offer(_, for_image, for_fields, step) {
    for_image == image and for_fields == fields and last next_step returned next and next == step
  }

  claim if succeeds {
    (result is :current and next_step returned none)
      or (last Update.offer returned offer and offer == result)
  }

  @offer(image, fields, next_step(image, fields) else return :current)
}

// The team may have published since the device was offered its table. If the rest would now take
// the update past the whole image, it's withdrawn, as a patch is that a release has overtaken.
fn Update.offer(edit self, image: Checksum, fields: Checksum?, step: Step) -> Offer {
  // **Never more than the image,** counting the tables that the device has come back with. Nothing
  // else is refused.
  spec total = (old self).fetched(image, fields) + step.file.size
  claim succeeds == (total <= step.latest.size)
  claim if succeeds { result == :download(step.file, step.latest.checksum) }

  // Only the same device, coming back with the table that it was just offered, has fetched any.
  claim if succeeds {
    every next_image: Checksum {
      every next_fields: Checksum? {
        goes_on =
          step.file.kind is :fields and next_image == image and next_fields == step.file.checksum
        @fetched(next_image, next_fields) == if goes_on { total } else { 0 }
      }
    }
  }

  fetched = @fetched(image, fields)
  if fetched + step.file.size > step.latest.size { fail Refusal.missing }
  @progress = if step.file.kind is :fields {
    Progress { image, table: step.file.checksum, total: fetched + step.file.size }
  } else {
    none
  }

  :download(step.file, step.latest.checksum)
}

// A caller that doesn't come back with the table that it was offered is beginning another update.
fn Update.fetched(self, image: Checksum, fields: Checksum?) -> Size {
  progress = @progress else return 0
  if image == progress.image and fields == progress.table { progress.total } else { 0 }
}

// Returns none if the device is up to date.
fn next_step(image: Checksum, fields: Checksum?) -> Step? {
  // The answer is what was chosen for this device, or the whole image if no patch could be made.
  claim before choose(_, for_image, for_fields) { for_image == image and for_fields == fields }
  claim if succeeds {
    last choose returned choice and match choice {
      :empty => false
      :current => result is none
      :download(step) => result == step
      :compare(_, latest) => result == whole(latest) and last compare_in_turn returned false
    }
  }

  loop {
    match choose(database.state(), image, fields) {
      :empty => fail Refusal.empty
      :current => return none
      :download(step) => return step

      // The team may publish during this wait, so look at the state again afterward.
      :compare(source, latest) => if not compare_in_turn(source, latest) { return whole(latest) }
    }
  }
}

// With `compare`, it isn't yet known whether there's a patch that's smaller than the image.
type Choice = empty | current | download(Step) | compare(source: Release, latest: Release)

fn choose(state: State, image: Checksum, fields: Checksum?) -> Choice {
  claim (result is :empty) == (state.latest is none)
  claim (result is :current) == (state.latest?.image.checksum == image)
  claim if result is :download(step) {
    state.latest?.image == step.latest and step.file.size <= step.latest.size
  }

  // **An unknown checksum gets the whole image.**
  claim if state.latest is some(latest)
      and result is not :current
      and state.release(image) is none {
    result is :download(step) and step.file == latest.image
  }

  // **So does a device for which that's no larger.** Its table counts exactly if it lacks it.
  claim if state.latest is some(latest)
      and result is not :current
      and state.release(image) is some(source) {
    has_table = fields == source.fields.checksum
    table_size = if has_table { 0 } else { source.fields.size }
    match state.comparison(image) {
      none => result == :compare(source, latest)
      some(Comparison { patch: some(patch) })
        if table_size + patch.size < latest.image.size => result is :download(step)
          and step.file == if has_table { patch } else { source.fields }
      some(_) => result is :download(step) and step.file == latest.image
    }
  }

  // **The right patch.** What's offered is saved, and a patch leads from this device's image and
  // table to the latest.
  claim if state.is_valid() and result is :download(step) {
    state.has_file(step.file) and match step.file.kind {
      :image => step.file == step.latest
      :map => false
      :fields => state.release(image) is some(source)
        and source.image.checksum == image
        and step.file == source.fields
      :patch => state.release(image) is some(source)
        and state.latest is some(latest)
        and source.image.checksum == image
        and fields == source.fields.checksum
        and is_patch_between(step.file, source, latest)
    }
  }

  latest = state.latest else return :empty
  if image == latest.image.checksum { return :current }
  source = state.release(image) else return :download(whole(latest))
  comparison = state.comparison(image) else return :compare(source, latest)
  missing = if fields == source.fields.checksum { none } else { some(source.fields) }
  :download(Step {
    file: next_download(latest.image, comparison.patch, missing),
    latest: latest.image,
  })
}

fn whole(latest: Release) -> Step {
  claim result.file == latest.image and result.latest == latest.image

  Step { file: latest.image, latest: latest.image }
}

// A device that's missing its field table has to fetch that before it can use the patch.
fn next_download(image: File, patch: File?, missing: File?) -> File {
  // **Never more than the image.** A patch is only used if all that it takes is smaller.
  spec is_smaller = patch is some(file) and file.size + (missing?.size else 0) < image.size
  claim result.size <= image.size
  claim if is_smaller { some(result) == (missing else patch) } else { result == image }

  file = patch else return image
  match missing {
    none => if file.size < image.size { file } else { image }
    some(table) => if table.size + file.size < image.size { table } else { image }
  }
}

// The comparisons that callers are waiting for. Each is of an older release with the latest.
pub shared port Comparisons = work_queue.Queue<(Release, Release), Bool>

// Returns false if no patch could be made, which needn't keep a device from getting the whole
// image. Callers that need the same patch share one attempt, so a failure isn't repeated for each
// of them.
fn compare_in_turn(source: Release, latest: Release) -> Bool {
  key = [source.image, source.map, latest.image, latest.map]
    .map(file => checksums.text(file.checksum))
    .join(" ")
  tasks.limit_waits(
    max_wait_for_patch,
    () => work_queue.call(Comparisons, (source, latest), key),
  ) catch _ {
    fail Refusal.busy
  }
}

// Comparing takes many times an image's size in memory, so this makes one comparison at a time.
pub fn make_comparisons() {
  work_queue.worker(Comparisons, ((source, latest)) => {
    tasks.isolated(() => compare(source, latest)) catch e {
      Log.line("can't make a patch, so the whole image is offered: {e}")
      return false
    }

    true
  })
}

fn compare(source: Release, latest: Release) {
  state = database.state()
  if not state.needs_comparison(source, latest) { return }

  (before, after) = (load(state, source), load(state, latest))
  finding = cores.compute(() => make_patch(before, source, after, latest))
    else fail error.other("the server is stopping")
  database.change(rules.no_caller(), (draft, _) => draft.save_comparison(finding))
}

fn load(state: Frozen<State>, release: Release) -> Upload {
  store.read_state(state, saved => saved.upload(release))
}

fn make_patch(old_upload: Upload, source: Release, new_upload: Upload, latest: Release) -> Finding {
  // The patch is dropped exactly if it's no smaller than the image.
  claim before Finding.new(from, to, kept) {
    from == source
      and to == latest
      and last patches.make returned made
      and (kept is none) == (made.size >= latest.image.size)
  }

  (before, after) = (old_upload.build(source), new_upload.build(latest))
  moves = matching.find_moves(before, after)
  patch = patches.make(before.image, after.image, moves)
  if patch.size >= after.image.bytes.size { return Finding(source, latest, none) }

  proof patches.is_exact_on_device(before, after, moves)
  Finding(source, latest, (files.describe(:patch, patch), patch))
}
