// Works out the movement table, which says where each part of the old image is in the new one. A
// poor match only makes a patch larger.
import /share/addresses
import /share/images { Image }
import /share/maps { Build, Function, Name }
import /share/prediction { Move }

// One of the two images. Its fields are blanked, so that code looks the same wherever it's linked.
type Side { bytes: List<u8>, marks: [u8], is_matched: List<Bool> }

// No byte on either side is in two moves.
type Matcher { before: Side, after: Side, moves: List<Move> = [] }

// Returns moves that are inside both images, in the order of the old one, and don't overlap.
pub fn find_moves(before: Build, after: Build) -> List<Move> {
  var matcher = Matcher { before: Side.of(before.image), after: Side.of(after.image) }
  matcher.pair_functions(before.functions, after.functions, :name_and_code)
  matcher.pair_functions(before.functions, after.functions, :name)

  // Earlier moves get first pick of the padding, and that mustn't depend on which pass found them.
  matcher.moves.sort_by_int(move => move.to)
  matcher.pair_functions(before.functions, after.functions, :body)
  matcher.grow_moves()
  matcher.search()
  matcher.joined_moves()
}

fn Side.of(image: Image) -> Side {
  var bytes = copy image.bytes
  for at, mark in image.marks {
    if addresses.kind_with_mark(mark) is some(kind) { bytes[at..at + kind.width].fill(0) }
  }

  Side { bytes, marks: image.marks, is_matched: List.filled(image.bytes.size, false) }
}

fn Side.body(self, function: Function) -> [u8] {
  @bytes[function.start..function.start + function.size]
}

fn Side.is_free(self, at: Int) -> Bool { 0 <= at < @bytes.size and not @is_matched[at] }

fn Matcher.mark(edit self, move: Move) {
  @before.is_matched[move.from..move.from + move.size].fill(true)
  @after.is_matched[move.to..move.to + move.size].fill(true)
}

fn Matcher.add(edit self, move: Move) {
  @mark(move)
  @moves.push(move)
}

// ## Functions

// Functions that share a name are told apart by their code, which is a body and the marks of its
// fields. A function that was renamed is recognized by its body.
type Likeness = name_and_code | name | body

type Feature = name_and_code(read Name, body: [u8], marks: [u8]) | name(read Name) | body([u8])

fn Side.key(self, function: Function, likeness: Likeness) -> Feature {
  match likeness {
    :name_and_code => :name_and_code(
      function.name,
      @body(function),
      @marks[function.start..function.start + function.size],
    )
    :name => :name(function.name)
    :body => :body(@body(function))
  }
}

// Pairs functions that have no partner yet. Where several are alike, they're paired in order.
fn Matcher.pair_functions(edit self, before: [Function], after: [Function], likeness: Likeness) {
  var waiting = Map<Feature, List<Size>>()
  for index, function in reverse before {
    if not @before.is_free(function.start) { continue }
    waiting.get_or_insert(@before.key(function, likeness), []).push(index)
  }

  var pairs = List<(Size, Size)>()
  for index, function in after {
    if not @after.is_free(function.start) { continue }
    edit alike = waiting.get(@after.key(function, likeness)) else continue
    pairs.push((alike.pop() else continue, index))
  }

  for (from, to) in pairs { @match_ends(before[from], after[to]) }
}

// Matches what's unchanged at each end of a function. The first byte is matched even if it has
// changed, so that calls follow the function.
fn Matcher.match_ends(edit self, before: Function, after: Function) {
  (old_body, new_body) = (@before.body(before), @after.body(after))
  head = max(old_body.common_prefix(new_body).size, 1)
  tail = old_body[head..].common_suffix(new_body[head..]).size

  @add(Move { from: before.start, to: after.start, size: head })
  if tail == 0 { return }
  @add(Move {
    from: before.start + before.size - tail,
    to: after.start + after.size - tail,
    size: tail,
  })
}

// ## Padding and data

fn Matcher.grow_moves(edit self) {
  for index in 0..@moves.size {
    move = @grown(@moves[index])
    @mark(move)
    @moves[index] = move
  }
}

// Returns the move with the bytes on each side of it that are still free and are the same.
fn Matcher.grown(self, move: Move) -> Move {
  var back = 0, ahead: Int = move.size
  while @can_match(move.from - back - 1, move.to - back - 1) { back += 1 }
  while @can_match(move.from + ahead, move.to + ahead) { ahead += 1 }
  Move { from: move.from - back, to: move.to - back, size: back + ahead }
}

fn Matcher.can_match(self, from: Int, to: Int) -> Bool {
  @before.is_free(from) and @after.is_free(to) and @before.bytes[from] == @after.bytes[to]
}

// ## Whatever is left
// That's the code between two edits to a function, functions that were both renamed and changed,
// and data that has moved apart from its neighbors.

// A shorter match would save little more than its move takes.
const window = 16

// Every free run of 23 bytes in the old image has a window that begins at a multiple of this.
const stride = 8

const multiplier: u64 = 0x9e37_79b9_7f4a_7c15

// A hash table of where the old image's windows begin. A slot has the first with its hash.
type Windows { starts: List<u32?> }

fn Windows.of(side: Side) -> Windows {
  var windows = Windows { starts: List.filled(2 * side.bytes.size / stride + 1, none) }
  for from in 0..side.bytes.size - window + 1 by stride {
    if not side.has_free_window(from) { continue }
    slot = windows.slot(side.bytes, from)
    if windows.starts[slot] is none { windows.starts[slot] = u32(from) }
  }

  windows
}

fn Windows.slot(self, bytes: [u8], at: Int) -> Int {
  mixed = (bytes.load_le64(at) *% multiplier).rotate_left(32) ^ bytes.load_le64(at + 8)
  Int((mixed *% multiplier).mul_high(u64(@starts.size)))
}

fn Side.has_free_window(self, at: Int) -> Bool { not @is_matched[at..at + window].has(true) }

fn Matcher.search(edit self) {
  windows = Windows.of(@before)
  for to in 0..@after.bytes.size - window + 1 {
    if not @after.is_free(to) { continue }
    from = Int(windows.starts[windows.slot(@after.bytes, to)] else continue)
    if every step in 0..window { @can_match(from + step, to + step) } {
      @add(@grown(Move { from, to, size: window }))
    }
  }
}

// ## A short table

// Neighbors that went the same distance become one move, so a run of functions takes one entry.
fn Matcher.joined_moves(edit self) -> List<Move> {
  @moves.sort_by_int(move => move.from)
  var joined = List<Move>()
  for move in @moves {
    if joined.last() is some(last) and @should_join(last, move) {
      joined[joined.size - 1] = Move { ..last, size: move.from + move.size - last.from }
    } else {
      joined.push(move)
    }
  }

  joined
}

// Joining also moves what's between the two, which is unwelcome where that has been erased.
fn Matcher.should_join(self, first: Move, second: Move) -> Bool {
  if second.to - first.to != second.from - first.from { return false }

  var benefit = 0
  for step in first.size..second.from - first.from {
    if not @after.is_free(first.to + step) { return false }
    byte = @after.bytes[first.to + step]
    benefit += Int(byte == @before.bytes[first.from + step]) - Int(byte == prediction.erased_flash)
  }

  benefit >= 0
}
