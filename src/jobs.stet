// The slow work that an offer waits for. Each kind has a queue with one worker, and callers that
// need the same thing share one attempt at it. The kinds differ in how long a caller waits, and in
// what it does if there's no answer.
import tasks
import server/work_queue
import /share/checksums
import /share/files { File }
import /share/protocol { Refusal }
import ./making { Pair }
import ./soundness

const max_wait_for_patch = 45s

// An offer may wait for a patch and three packed copies, and a device gives up after two minutes.
const max_wait_for_packing = 20s

// What has to be made before a download can be chosen.
pub type Job = compare(Pair) | pack(File)

pub shared port Comparisons = work_queue.Queue<Pair, Bool>
pub shared port Packings = work_queue.Queue<File, Bool>
pub shared port Readings = work_queue.Queue<File, Bool>

// Returns false if the job failed, which needn't keep a device from getting its update.
pub fn run(job: Job) -> Bool {
  match job {
    // A patch saves so much that it's worth coming back for.
    :compare(pair) => wait_for(Comparisons, pair, pair_key(pair), max_wait_for_patch) catch _ {
      fail Refusal.busy
    }

    :pack(file) => wait_for(Packings, file, file_key(file), max_wait_for_packing) catch e {
      Log.line("can't wait for a packed {file.kind}, so it counts as plain: {e}")
      false
    }
  }
}

// Whether the file reads back whole. That only takes a job if it isn't known already.
pub fn is_sound(file: File) -> Bool {
  if soundness.is_known_sound(file) { return true }
  wait_for(Readings, file, file_key(file), forever) catch e {
    Log.line("can't read the {file_key(file)}, so the offer does without it: {e}")
    false
  }
}

fn wait_for<T: Copy + Owned>(
  queue: port work_queue.Queue<T, Bool>,
  subject: T,
  key: Str,
  max_wait: Duration,
) -> Bool {
  tasks.limit_waits(max_wait, () => work_queue.call(queue, subject, key))
}

fn file_key(file: File) -> Text { "{file.kind.name} {checksums.text(file.checksum)}" }

fn pair_key(pair: Pair) -> Text {
  [pair.source.image, pair.source.map, pair.latest.image, pair.latest.map]
    .map(file => checksums.text(file.checksum))
    .join(" ")
}

// The workers run side by side, so that none holds up the callers of another. There's only one for
// each queue, since comparing takes many times an image's size in memory.
pub fn run_workers() {
  _ = tasks.all(
    () => work_queue.worker(Comparisons, pair => {
      attempt("can't make a patch, so the whole image is offered", () => making.compare(pair))
    }),
    () => work_queue.worker(Packings, file => {
      attempt("can't make a packed {file.kind}, so it counts as plain", () => making.pack(file))
    }),
    () => work_queue.worker(Readings, soundness.read_back),
  )
}

// Returns false if the work fails, panics or runs out of memory. Its callers share that answer, so
// the failure is logged once, and they can tell it from a wait that ran out.
fn attempt<E: Copy + Shown>(problem: LogLine, work: concurrent fn() fails E) -> Bool {
  tasks.isolated(work) catch e {
    Log.line("{problem}: {e}")
    return false
  }

  true
}
