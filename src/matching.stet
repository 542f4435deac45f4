// Makes the patch between two builds. Most of that is finding the moves, which say where each part
// of the old image is in the new one. A poor match only makes a patch larger.
import /share/addresses
import /share/images { Image }
import /share/maps { Build, Function, Name }
import /share/patches { Firmware }
import /share/prediction { Move }

// One of the two images. Its fields are blanked, so that code looks the same wherever it's linked.
type Side { bytes: List<u8>, marks: [u8], is_matched: List<Bool> }

// No byte on either side is in two moves.
type Matcher { before: Side, after: Side, moves: List<Move> = [] }

// Among functions that are alike, one that's edited makes the others seem to have moved. So if few
// bytes have changed, this also tries leaving everything in place.
pub fn make_patch(before: Build, after: Build) -> List<u8> {
  claim patches.apply_on_device(before.image.bytes, before.image.field_table(), result)
    == Firmware { image: after.image.bytes, field_table: after.image.field_table() }
  claim any patches.make(source, wanted, _) returned made {
    source == before.image and wanted == after.image and made == result
  }

  (old_bytes, new_bytes) = (before.image.bytes, after.image.bytes)
  (moves, unmoved) = (find_moves(before, after), [Move { from: 0, to: 0, size: old_bytes.size }])
  patch = patches.make(before.image, after.image, moves)
  proof patches.is_exact_on_device(before, after, moves)
  if old_bytes.size != new_bytes.size or moves == unmoved { return patch }

  // A second patch takes time to make, so it's only tried if it's likely to be smaller. In place, a
  // changed byte takes one byte in a run and about three by itself, so this guesses two.
  if 2 * count_changes(old_bytes, new_bytes) >= patch.size { return patch }

  in_place = patches.make(before.image, after.image, unmoved)
  proof patches.is_exact_on_device(before, after, unmoved)
  if in_place.size < patch.size { in_place } else { patch }
}

fn count_changes(before: [u8], after: [u8]) -> Int {
  require before.size == after.size

  var count = 0
  for at, byte in before { count += Int(byte != after[at]) }
  count
}

// Returns moves that are inside both images, in the order of the old one, and don't overlap.
fn find_moves(before: Build, after: Build) -> List<Move> {
  var matcher = Matcher { before: Side.of(before.image), after: Side.of(after.image) }
  matcher.pair_functions(before.functions, after.functions, :name_and_code)
  matcher.pair_functions(before.functions, after.functions, :name)

  // Earlier moves get first pick of the padding, and that mustn't depend on which pass found them.
  matcher.moves.sort_by_int(move => move.to)
  matcher.pair_functions(before.functions, after.functions, :body)
  matcher.grow_moves()

  // A run that occurs many times, such as padding, matches in many places. So its later copies wait
  // until every first copy has been looked for, which finds the data that lies among them.
  matcher.find_first_copies()
  matcher.find_later_copies()
  matcher.joined_moves()
}

fn Side.of(image: Image) -> Side {
  var bytes = copy image.bytes
  for at, mark in image.marks {
    if addresses.kind_with_mark(mark) is some(kind) { bytes[at..at + kind.width].fill(0) }
  }

  Side { bytes, marks: image.marks, is_matched: List.filled(image.bytes.size, false) }
}

fn Side.body(self, function: Function) -> [u8] {
  @bytes[function.start..function.start + function.size]
}

fn Side.is_free(self, at: Int) -> Bool { 0 <= at < @bytes.size and not @is_matched[at] }

fn Matcher.mark(edit self, move: Move) {
  @before.is_matched[move.from..move.from + move.size].fill(true)
  @after.is_matched[move.to..move.to + move.size].fill(true)
}

fn Matcher.add(edit self, move: Move) {
  @mark(move)
  @moves.push(move)
}

// ## Functions

// Functions that share a name are told apart by their code, which is a body and the marks of its
// fields. A function that was renamed is recognized by its body.
type Likeness = name_and_code | name | body

type Feature = name_and_code(read Name, body: [u8], marks: [u8]) | name(read Name) | body([u8])

fn Side.key(self, function: Function, likeness: Likeness) -> Feature {
  match likeness {
    :name_and_code => :name_and_code(
      function.name,
      @body(function),
      @marks[function.start..function.start + function.size],
    )
    :name => :name(function.name)
    :body => :body(@body(function))
  }
}

// Pairs functions that have no partner yet. Where several are alike, they're paired in order.
fn Matcher.pair_functions(edit self, before: [Function], after: [Function], likeness: Likeness) {
  var waiting = Map<Feature, List<Size>>()
  for index, function in reverse before {
    if not @before.is_free(function.start) { continue }
    waiting.get_or_insert(@before.key(function, likeness), []).push(index)
  }

  var pairs = List<(Size, Size)>()
  for index, function in after {
    if not @after.is_free(function.start) { continue }
    edit alike = waiting.get(@after.key(function, likeness)) else continue
    pairs.push((alike.pop() else continue, index))
  }

  for (from, to) in pairs { @match_ends(before[from], after[to]) }
}

// Matches what's unchanged at each end of a function. The first byte is matched even if it has
// changed, so that calls follow the function.
fn Matcher.match_ends(edit self, before: Function, after: Function) {
  (old_body, new_body) = (@before.body(before), @after.body(after))
  head = max(old_body.common_prefix(new_body).size, 1)
  tail = old_body[head..].common_suffix(new_body[head..]).size

  @add(Move { from: before.start, to: after.start, size: head })
  if tail == 0 { return }
  @add(Move {
    from: before.start + before.size - tail,
    to: after.start + after.size - tail,
    size: tail,
  })
}

// ## Padding and data

fn Matcher.grow_moves(edit self) {
  for index in 0..@moves.size {
    move = @grown(@moves[index])
    @mark(move)
    @moves[index] = move
  }
}

// Returns the move with the bytes on each side of it that are still free and are the same.
fn Matcher.grown(self, move: Move) -> Move {
  var back = 0, ahead: Int = move.size
  while @can_match(move.from - back - 1, move.to - back - 1) { back += 1 }
  while @can_match(move.from + ahead, move.to + ahead) { ahead += 1 }
  Move { from: move.from - back, to: move.to - back, size: back + ahead }
}

fn Matcher.can_match(self, from: Int, to: Int) -> Bool {
  @before.is_free(from) and @after.is_free(to) and @before.bytes[from] == @after.bytes[to]
}

// ## Whatever is left
// That's the code between two edits to a function, functions that were both renamed and changed,
// and data that has moved apart from its neighbors.

// A shorter match would save little more than its move takes.
const window = 16

// Every free run of 23 bytes in the old image has a window that begins at a multiple of this.
const stride = 8

const multiplier: u64 = 0x9e37_79b9_7f4a_7c15

// A hash table of where the old image's free windows begin. A slot has the first with its hash, and
// `next` leads from each window to the one after it in that slot.
type Windows { starts: List<u32?>, next: List<u32?> }

fn Windows.of(side: Side) -> Windows {
  count = side.bytes.size / stride
  var windows = Windows { starts: List.filled(2 * count + 1, none), next: List.filled(count, none) }
  for index in reverse 0..count - window / stride + 1 {
    from = index * stride
    if not side.has_free_window(from) { continue }
    windows.next[index] = replace(edit windows.starts[windows.slot(side.bytes, from)], u32(from))
  }

  windows
}

fn Windows.slot(self, bytes: [u8], at: Int) -> Int {
  mixed = (bytes.load_le64(at) *% multiplier).rotate_left(32) ^ bytes.load_le64(at + 8)
  Int((mixed *% multiplier).mul_high(u64(@starts.size)))
}

fn Side.has_free_window(self, at: Int) -> Bool { not @is_matched[at..at + window].has(true) }

// A search of the new image between two moves. It has got as far as `to`, and `previous` is the
// last move before that.
data Gap { left: Move, right: Move, previous: Move, to: Int }

fn Gap.between(left: Move, right: Move) -> Gap {
  Gap { left, right, previous: left, to: left.to + left.size }
}

fn Gap.has_window(self) -> Bool { @to + window <= @right.to }

// The moves that data in the gap is likely to have gone along with. Their order settles ties.
fn Gap.neighbors(self) -> [Move; 3] { [@right, @left, @previous] }

// Returns the moves in the new image's order, after an empty one at its start and before one at its
// end. So each gap lies between two of them.
fn Matcher.gap_bounds(self) -> List<Move> {
  start = Move { from: 0, to: 0, size: 0 }
  end = Move { from: @before.bytes.size, to: @after.bytes.size, size: 0 }
  [start] + @moves.sorted_by(move => move.to) + [end]
}

fn Matcher.find_first_copies(edit self) {
  var windows = Windows.of(@before)
  bounds = @gap_bounds()
  for index in 1..bounds.size {
    var gap = Gap.between(bounds[index - 1], bounds[index])
    while gap.has_window() {
      if @first_copy(edit windows, gap.to) is some(run) {
        @fill(edit gap, run)
      } else {
        gap.to += 1
      }
    }
  }
}

// Later copies are only worth finding if they're long. This shares no factor with `stride`, so it
// still meets a window of every run of 72 bytes.
const later_step = 7

fn Matcher.find_later_copies(edit self) {
  var windows = Windows.of(@before)
  bounds = @gap_bounds()
  for index in 1..bounds.size {
    var gap = Gap.between(bounds[index - 1], bounds[index])
    while gap.has_window() {
      if @later_copy(edit windows, gap) is some(run) {
        @fill(edit gap, run)
      } else {
        gap.to += later_step
      }
    }
  }
}

// Adds a move for the run that was found, or for a better copy of it, and goes on after that.
fn Matcher.fill(edit self, edit gap: Gap, run: Move) {
  move = @run_or_in_place(run, gap)
  @add(move)
  gap.previous = move
  gap.to = move.to + move.size
}

fn Matcher.first_copy(self, edit windows: Windows, to: Int) -> Move? {
  slot = windows.slot(@after.bytes, to)
  run = try @run_at(Int(try windows.starts[slot]), to)

  // This copy stays free if `fill` takes another in its place. Wherever the same bytes turn up next
  // is still a later copy, and has to wait for the second pass.
  windows.starts[slot] = none
  run
}

// Erased flash is left alone, since that's what is predicted where nothing has moved.
fn Matcher.later_copy(self, edit windows: Windows, gap: Gap) -> Move? {
  to = gap.to
  if @after.bytes[to] == prediction.erased_flash { return none }
  for neighbor in gap.neighbors() {
    if @run_beside(neighbor, to) is some(run) { return run }
  }

  slot = windows.slot(@after.bytes, to)
  while windows.starts[slot] is some(from) and not @before.has_free_window(from) {
    windows.starts[slot] = windows.next[from / stride]
  }

  @run_at(Int(try windows.starts[slot]), to)
}

// Data that was edited in place has gone as far as its neighbors, and matches again just after the
// edit. That copy is taken over the `run` that was found, if it goes on for as long. A second edit
// may be all that makes the other copy look better, so it may pass one of those too.
fn Matcher.run_or_in_place(self, run: Move, gap: Gap) -> Move {
  var best = run, best_end = run.to + run.size
  for neighbor in gap.neighbors() {
    in_place = @run_after_edit(neighbor, gap.to) else continue
    last = @run_after_edit(neighbor, in_place.to + in_place.size) else in_place
    if last.to + last.size >= best_end { (best, best_end) = (in_place, last.to + last.size) }
  }

  best
}

fn Matcher.run_after_edit(self, neighbor: Move, to: Int) -> Move? {
  for at in to..=to + window {
    if @run_beside(neighbor, at) is some(run) { return run }
  }

  none
}

// Returns the run at `to` that went the same distance as this move, if there is one.
fn Matcher.run_beside(self, move: Move, to: Int) -> Move? { @run_at(move.from + to - move.to, to) }

// Returns the run of free bytes that are the same around these places, if a window of them is.
fn Matcher.run_at(self, from: Int, to: Int) -> Move? {
  if not every step in 0..window { @can_match(from + step, to + step) } { return none }
  @grown(Move { from, to, size: window })
}

// ## A short table

// Neighbors that went the same distance become one move, so a run of functions takes one entry.
fn Matcher.joined_moves(edit self) -> List<Move> {
  @moves.sort_by_int(move => move.from)
  var joined = List<Move>()
  for move in @moves {
    if joined.last() is some(last) and @should_join(last, move) {
      joined[joined.size - 1] = Move { ..last, size: move.from + move.size - last.from }
    } else {
      joined.push(move)
    }
  }

  joined
}

// Joining also moves what's between the two, which is unwelcome where that has been erased.
fn Matcher.should_join(self, first: Move, second: Move) -> Bool {
  if second.to - first.to != second.from - first.from { return false }

  var benefit = 0
  for step in first.size..second.from - first.from {
    if not @after.is_free(first.to + step) { return false }
    byte = @after.bytes[first.to + step]
    benefit += Int(byte == @before.bytes[first.from + step]) - Int(byte == prediction.erased_flash)
  }

  benefit >= 0
}
