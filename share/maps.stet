// Reads a map, which is the team's list of an image's functions and address fields. README.md has
// the format.
import codec
import ./addresses { FieldKind, width_of }
import ./files
import ./images { Image }

// A function's name is the team's secret. Other modules can tell whether two are the same, but
// can't read or print one.
pub type Name { text: Text }

pub Name is Equal

pub data Function { name: Name, start: Size, size: Size }

// The functions are in the order of their positions. They're inside the image and don't overlap.
pub type Build { pub readonly image: Image, pub readonly functions: List<Function> }
  // Whatever the map says, each field is inside the image, and no two overlap.
  claim images.fields_are_inside(@image.marks) and images.fields_are_apart(@image.marks)

pub table Problem | explanation: Str {
  syntax          | "expected `function NAME OFFSET SIZE`, or a field such as `abs32 OFFSET`"
  no_base         | "a map has to begin with `base ADDRESS`"
  high_base       | "the image would go past the last 64-bit address"
  outside         | "this is empty, or isn't inside the image"
  overlap         | "this overlaps an earlier entry"
}

pub data MapError { line: Size, problem: Problem }

pub fn parse(take bytes: List<u8>, map: [u8]) -> Build fails MapError {
  require bytes.size <= files.max_size
  claim if succeeds { result.image.bytes == old bytes }

  var base: u64? = none, functions = List<Function>(), marks = List.filled(bytes.size, u8(0))
  var in_function = List.filled(bytes.size, false), in_field = List.filled(bytes.size, false)
  for index, line in map.split('\n') {
    invariant images.fields_are_inside(marks) and images.fields_are_apart(marks)
    invariant every first in 0..marks.size {
      every i in first..first + width_of(marks[first]) { in_field[i] }
    }

    entry = parse_entry(line.cut('#').0, base is none, bytes.size) catch problem {
      fail MapError { line: index + 1, problem }
    }

    match entry {
      :blank => {}
      :base(address) => base = address
      :function(function) => {
        occupy(edit in_function[function.start..function.start + function.size], index + 1)
        functions.push(function)
      }
      :field(kind, at) => {
        occupy(edit in_field[at..at + kind.width], index + 1)
        marks[at] = kind.mark
      }
    }
  }

  address = base else fail MapError { line: 1, problem: :no_base }
  functions.sort_by_int(function => function.start)
  Build { image: Image { base: address, bytes, marks }, functions }
}

type Entry = blank | base(u64) | function(Function) | field(FieldKind, at: Size)

fn parse_entry(line: [u8], is_first: Bool, image_size: Size) -> Entry fails Problem {
  text = line.utf8() else fail Problem.syntax
  match text.words().list() {
    [] => :blank
    ["base", address] if is_first => {
      base = parse_number(address)
      if not images.fits_in_memory(base, image_size) { fail Problem.high_base }
      :base(base)
    }
    _ if is_first => fail Problem.no_base
    ["function", name, offset, length] => {
      size = Size.of(parse_number(length)) else fail Problem.outside
      :function(Function {
        name: Name { text: name },
        start: parse_offset(offset, size, image_size),
        size,
      })
    }
    [name, offset] => {
      kind = FieldKind.from_name(name) else fail Problem.syntax
      :field(kind, parse_offset(offset, kind.width, image_size))
    }
    else => fail Problem.syntax
  }
}

// Reads the offset of something that takes `size` bytes.
fn parse_offset(word: Str, size: Size, image_size: Size) -> Size fails Problem {
  offset = parse_number(word)
  if size == 0 or i128(offset) + size > image_size { fail Problem.outside }
  Size(offset)
}

fn parse_number(word: Str) -> u64 fails Problem {
  number = if word.strip_prefix("0x") is some(digits) { parse_hex(digits) } else { word.to_u64() }
  number else fail Problem.syntax
}

fn parse_hex(digits: Str) -> u64? {
  if not 1 <= digits.size <= 16 { return none }
  (try codec.from_hex(digits.pad_start(16, '0'))).be64(0)
}

fn occupy(edit is_taken: [Bool], line: Size) {
  claim if succeeds {
    every i in 0..is_taken.size { is_taken[i] and not (old is_taken)[i] }
  }

  if is_taken.has(true) { fail MapError { line, problem: :overlap } }
  is_taken.fill(true)
}
