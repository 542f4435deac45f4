import /share/addresses { FieldKind }
import /share/patches
import /share/samples
import ./tests/helpers { noise, with_bit_flipped }

// Each function is a name and a body, and they're laid end to end.
fn linked(functions: [(Str, Str)]) -> Build {
  var image = "", map = "base 0\n"
  for (name, body) in functions {
    map.add("function {name} {image.size} {body.size}\n")
    image.add(body)
  }

  maps.parse(copy image.bytes, map)
}

fn moves_between(before: Build, after: Build) -> List<(Int, Int, Int)> {
  find_moves(before, after).map(move => (Int(move.from), Int(move.to), Int(move.size)))
}

fn sample_build(function_count: samples.FunctionCount, version: samples.Version) -> Build {
  sample = samples.make(function_count, version)
  maps.parse(sample.image, sample.map)
}

fn exact_patch(before: Build, after: Build) -> List<u8> {
  moves = find_moves(before, after)

  // What's proved of the prediction is for moves that don't overlap in the new image.
  landed = moves.sorted_by(move => move.to)
  expect every i in 1..landed.size { landed[i - 1].to + landed[i - 1].size <= landed[i].to }

  patch = make_patch(before, after)
  expect patches.apply(before.image, patch) == after.image
  patch
}

test "bytes added to one function shift all the later ones as one move" {
  before = linked([("a", "abcd"), ("b", "efgh"), ("c", "ijkl"), ("d", "mnop")])
  after = linked([("a", "abcd"), ("b", "efXYgh"), ("c", "ijkl"), ("d", "mnop")])
  expect moves_between(before, after) == [(0, 0, 6), (6, 8, 10)]
}

test "functions are followed when they're reordered, renamed, added and removed" {
  before = linked([("a", "abcd"), ("gone", "123"), ("b", "efgh")])
  after = linked([("renamed", "efgh"), ("added", "45"), ("a", "abcd")])
  expect moves_between(before, after) == [(0, 6, 4), (7, 0, 4)]
}

test "a function that's rewritten keeps its entry" {
  expect moves_between(linked([("a", "abcd")]), linked([("added", "12"), ("a", "WXYZ")]))
    == [(0, 2, 1)]
}

test "functions that share a name and have all changed are paired in order" {
  before = linked([("init", "abcd"), ("init", "efgh")])
  after = linked([("init", "abXcd"), ("init", "efYgh")])
  expect moves_between(before, after) == [(0, 0, 2), (2, 3, 4), (6, 8, 2)]
}

test "a changed constant is bridged, and an erased function isn't" {
  before = linked([("a", "ab"), ("b", "cdef"), ("c", "gh")])
  expect moves_between(before, linked([("a", "ab"), ("b", "cXef"), ("c", "gh")])) == [(0, 0, 8)]

  erased = maps.parse(
    concat(["ab", [0xff, 0xff, 0xff, 0xff], "gh"]),
    "base 0\nfunction a 0 2\nfunction c 6 2",
  )
  expect moves_between(before, erased) == [(0, 0, 2), (6, 6, 2)]
}

test "padding that suits two functions goes with the first, even if that one has changed" {
  before = maps.parse(copy "abcd..efgh".bytes, "base 0\nfunction a 0 4\nfunction b 6 4")
  after = maps.parse(copy "aXcd..12..efgh".bytes, "base 0\nfunction a 0 4\nfunction b 10 4")
  expect moves_between(before, after) == [(0, 0, 6), (6, 10, 4)]
}

const middle = "the code between the two edits"

test "the code between two edits to a function is found" {
  before = linked([("a", "<<{middle}>>")])
  after = linked([("a", "<<1{middle}23>>")])
  expect moves_between(before, after) == [(0, 0, 2), (2, 3, 30), (32, 35, 2)]
}

test "a function that's both renamed and changed is found" {
  before = linked([("a", "abcd"), ("b", "{middle}1")])
  after = linked([("renamed", "{middle}23"), ("a", "abcd")])
  expect moves_between(before, after) == [(0, 32, 4), (4, 0, 30)]
}

test "fields are predicted even if the maps list no functions" {
  builds = [1, 2].map(version => {
    sample = samples.make(200, version)
    lines = sample.map.lines().filter(line => not line.starts_with("function"))
    maps.parse(sample.image, lines.join("\n"))
  })

  expect exact_patch(builds[0], builds[1]).size < builds[1].image.bytes.size / 50
}

test "prediction makes a patch a small part of what the same moves take without it" {
  (before, after) = (sample_build(200, 1), sample_build(200, 2))
  no_fields = (
    Image { ..before.image, marks: List.filled(before.image.bytes.size, u8(0)) },
    Image { ..after.image, marks: List.filled(after.image.bytes.size, u8(0)) },
  )
  ordinary = patches.make(no_fields.0, no_fields.1, find_moves(before, after))
  expect 5 * exact_patch(before, after).size < ordinary.size
}

// With so few names and bytes, the two builds have much in common, in every arrangement.
type Few = u8 where it < 3

type Piece =
  | function(name: Few, byte: Few, rest: List<Few>)
  | run(byte: Few, size: u8)
  | field(FieldKind, byte: u8)

fn assembled(pieces: [Piece]) -> Build {
  var image = List<u8>(), map = "base 0\n"
  for piece in pieces {
    match piece {
      :function(name, byte, rest) => {
        map.add("function f{name} {image.size} {1 + rest.size}\n")
        image.push(byte)
        for later in rest { image.push(later) }
      }
      :run(byte, size) => image.grow_by(size % 40, byte)
      :field(kind, byte) => {
        map.add("{kind.name} {image.size}\n")
        image.push(byte)
        image.grow_by(kind.width - 1, 0)
      }
    }
  }

  maps.parse(image, map)
}

test "any two builds give moves that make an exact patch" (
  before: List<Piece>,
  after: List<Piece>,
) {
  _ = exact_patch(assembled(before), assembled(after))
  _ = exact_patch(assembled(before + after), assembled(after + before))
}

// ## Functions that share a name

// Lays these functions end to end. Each has its code, and then a jump to the start of function 200.
fn callers(numbers: [Int], code: fn(Int) -> List<u8>, name: fn(Int) -> Text) -> Build {
  target = numbers[..numbers.find(200) else panic("no target")].sum(number => code(number).size + 4)
  var image = List<u8>(), map = "base 0x1000\n"
  for number in numbers {
    body = code(number)
    map.add("function {name(number)} {image.size} {body.size + 4}\n")
    image.extend(body)
    map.add("rel32 {image.size}\n")
    image.put_le32(u32.wrap(target - (image.size + 4)))
  }

  maps.parse(image, map)
}

fn numbered(first: Int, last: Int) -> List<Int> { List.filled_by(last - first + 1, i => first + i) }

// The size of the patch from functions 1 to 400 to these, where 200 gains `added` in its middle.
fn patch_size(numbers: [Int], added: [u8], name: fn(Int) -> Text) -> Size {
  before = callers(numbered(1, 400), number => noise(60, number), name)
  after = callers(numbers, number => {
    code = noise(60, number)
    if number == 200 { concat([code[..30], added, code[30..]]) } else { code }
  }, name)

  exact_patch(before, after).size
}

test "400 functions named init take no larger a patch than with a name for each" {
  (numbers, added, size_apart) = each(
    (numbered(2, 400), "", 13),
    (numbered(0, 400), "", 83),
    (numbered(400, 400) + numbered(1, 399), "more", 29),
  )
  expect patch_size(numbers, added, number => "f{number}") == size_apart
  expect patch_size(numbers, added, _ => "init") <= size_apart
}

test "400 functions with one name and the same code take an exact patch, smaller than the image" {
  before = callers(numbered(1, 400), _ => noise(60, 1), _ => "init")
  after = callers(numbered(2, 400), _ => noise(60, 1), _ => "init")
  expect exact_patch(before, after).size < after.image.bytes.size
}

// A function's code is a run of one byte, and then four more. Those are a field, or else zeros, so
// two functions can differ in nothing but their fields' positions or kinds.
type Ending = zeros | pointer | jump

data Code { byte: Few, size: Few, ending: Ending }

// A field leads to `callee` bytes into the image. The padding after a function matches either side.
data Routine { name: Text, code: Code, callee: Few, padding: Few }

fn laid_out(routines: [Routine]) -> Build {
  var image = List<u8>(), map = "base 0x1000\n"
  for Routine { name, code, callee, padding } in routines {
    map.add("function {name} {image.size} {code.size + 5}\n")
    image.grow_by(code.size + 1, code.byte + 1)
    match code.ending {
      :zeros => image.put_le32(0)
      :pointer => {
        map.add("abs32 {image.size}\n")
        image.put_le32(0x1000 + u32(callee))
      }
      :jump => {
        map.add("rel32 {image.size}\n")
        image.put_le32(u32.wrap(callee - (image.size + 4)))
      }
    }

    image.grow_by(padding, 0xcc)
  }

  maps.parse(image, map)
}

data Drawn { is_init: Bool, code: Code, callee: Few, padding: Few }

fn Drawn.routine(self) -> Routine {
  Routine {
    name: if @is_init { "init" } else { "probe" },
    code: @code,
    callee: @callee,
    padding: @padding,
  }
}

fn patch_size_between(before: [Routine], after: [Routine]) -> Size {
  exact_patch(laid_out(before), laid_out(after)).size
}

fn named_for_code(routines: [Routine]) -> List<Routine> {
  routines.map(routine => {
    code = routine.code
    Routine { ..routine, name: "f{code.byte}{code.size}{code.ending.name}" }
  })
}

test "sharing names never enlarges a patch that only adds, removes or reorders functions" (
  drawn: List<(Drawn, Bool, u8)>,
) {
  var all = List<Routine>(), kept = List<Routine>(), placed = List<(u8, Routine)>()
  for (function, is_kept, place) in drawn {
    if all.any(other => other.code == function.code) { continue }
    all.push(function.routine())
    if is_kept { kept.push(function.routine()) }
    placed.push((place, function.routine()))
  }

  reordered = placed.sorted_by(entry => entry.0).map(entry => entry.1)
  for (before, after) in [(kept, all), (all, kept), (all, reordered)] {
    expect patch_size_between(before, after)
      <= patch_size_between(named_for_code(before), named_for_code(after))
  }
}

// A plain model of the rule. Each function gets a name that only its partner in `others` can have.
fn named_for_partner(routines: [Routine], others: [Routine]) -> List<Routine> {
  var named = List<Routine>(), rest = List<Text>()
  for index, routine in routines {
    twins =
      routines[..index].count(other => other.name == routine.name and other.code == routine.code)
    if twins < others.count(other => other.name == routine.name and other.code == routine.code) {
      name = "{routine.name}_{named_for_code([routine])[0].name}_{twins}"
      named.push(Routine { ..routine, name })
    } else {
      named.push(Routine {
        ..routine,
        name: "{routine.name}_{rest.count(other => other == routine.name)}",
      })

      rest.push(routine.name)
    }
  }

  named
}

test "any functions that share a name are paired by their code, and only the rest in order" (
  removed: List<Drawn>,
  kept: List<Drawn>,
  added: List<Drawn>,
) {
  before = (removed + kept).map(function => function.routine())
  after = (kept.reversed() + added).map(function => function.routine())
  expect moves_between(laid_out(before), laid_out(after)) == moves_between(
    laid_out(named_for_partner(before, after)),
    laid_out(named_for_partner(after, before)),
  )
}

// ## Repeated data

// A sample, or just a base, followed by data that its map says nothing of.
fn followed_by(sample: samples.Sample?, data: [u8]) -> Build {
  maps.parse(concat([sample?.image else [], data]), sample?.map else "base 0")
}

test "a bit that's flipped in the second copy of 1 MiB takes a small patch" {
  twice = noise(1 << 20, 1) + noise(1 << 20, 1)
  edited = with_bit_flipped(twice, (1 << 20) + each(100, 0))
  expect exact_patch(followed_by(none, twice), followed_by(none, edited)).size <= 64

  (first, second) = (samples.make(4_000, 1), samples.make(4_000, 2))
  expect exact_patch(followed_by(first, twice), followed_by(second, edited)).size <= 300
}

test "a release number in padding of zeros takes a small patch" {
  builds = [1, 2].map(version => {
    var sample = samples.make(4_000, version)
    sample.image.grow_to(4 << 20, 0)
    sample.image[2 << 20] = u8(version)
    followed_by(sample, [])
  })

  expect exact_patch(builds[0], builds[1]).size <= 300
}

test "an edit to the first of 400 functions with one name and the same code takes a small patch" {
  var image = List<u8>(), map = "base 0\n"
  for number in 0..400 {
    map.add("function init {image.size} 60\nabs32 {400 * 60 + 4 * number}\n")
    image.extend(noise(60, 1))
  }

  for number in 0..400 { image.put_le32(u32(60 * number)) }

  edited = with_bit_flipped(image, 30)
  expect exact_patch(maps.parse(image, map), maps.parse(edited, map)).size <= 64
}

// What firmware has outside its code. Each is the same wherever it occurs.
type Filler = blob | short_record | odd_record | zeros | erased | pattern | flags | markers

fn Filler.bytes(self) -> List<u8> {
  match self {
    :blob => noise(2_048, 1)
    :short_record => noise(24, 2)
    :odd_record => noise(333, 3)
    :zeros => List.filled(1_000, u8(0))
    :erased => List.filled(1_000, u8(0xff))
    :pattern => copy "abc".repeat(300).bytes
    :flags => noise(1_001, 4).map(byte => byte % 2)
    :markers => noise(1_500, 5).map(byte => u8(Int(byte < 5)))
  }
}

// An edit flips bits, writes zeros, or copies bytes from another place, so it may make one copy
// look like another.
type Ink = flipped | zeros | copied(from: u16)

type Width = u8 where it < 12

data Edit { at: u16, width: Width, ink: Ink }

type Layout = List<(Filler, Width)> where 1 <= it.size <= 8
type Edits = List<Edit> where it.size <= 4

fn edited(data: [u8], edits: [Edit]) -> List<u8> {
  var result = copy data
  for Edit { at, width, ink } in edits {
    for step in 0..=Int(width) {
      place = (Int(at) + step) % data.size
      result[place] = match ink {
        :flipped => data[place] ^ 1
        :zeros => 0
        :copied(from) => data[(Int(from) + step) % data.size]
      }
    }
  }

  result
}

test "edits in place cost about what they do in unique data, even if the code before it moves" (
  layout: Layout,
  edits: Edits,
  has_code: Bool,
) {
  repeated = layout.flat_map(((filler, copies)) => List.filled(copies + 1, filler.bytes()).join([]))
  unique = noise(repeated.size, 6)
  (first, second) = if has_code {
    (some(samples.make(24, 1)), some(samples.make(24, 2)))
  } else {
    (none, none)
  }

  sizes = [repeated, unique].map(data => {
    exact_patch(followed_by(first, data), followed_by(second, edited(data, edits))).size
  })

  expect sizes[0] <= sizes[1] + 24 * (edits.size + 1)
}

test "a second edit that makes another copy look better doesn't lead the search astray" {
  data = Filler.markers.bytes()
  edits = [
    Edit { at: 94, width: 11, ink: :copied(61_414) },
    Edit { at: 411, width: 11, ink: :copied(24_254) },
  ]
  (first, second) = (followed_by(samples.make(24, 1), data), samples.make(24, 2))
  expect exact_patch(first, followed_by(second, edited(data, edits))).size
    <= exact_patch(first, followed_by(second, data)).size + 24
}
