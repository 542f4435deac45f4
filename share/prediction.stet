// Guesses the new image from the old one and a movement table. The server and the device make the
// same guess, so a patch only has to correct it. That makes this part of the patch format.
must not panic

import ./addresses { Address, FieldKind, width_of }
import ./files
import ./images { Image }

// The guess for a byte that no move covers.
pub const erased_flash: u8 = 0xff

pub type Offset = Int where 0 <= it <= files.max_size

// `size` bytes at `from` in the old image are at `to` in the new one.
pub data Move { from: Offset, to: Offset, size: Offset }

pub fn Move.fits(self, old_size: Size, new_size: Size) -> Bool {
  @from + @size <= old_size and @to + @size <= new_size
}

// The moves should be in the order of the old image, and not overlap in either.
pub fn predict(source: Image, moves: [Move], base: u64, size: Size) -> Image {
  require images.fits_in_memory(base, size)
  require moves.all(move => move.fits(source.bytes.size, size))
  claim result.base == base and result.bytes.size == size

  // **The prediction.** Each move's bytes and fields go to their new place, and only its fields
  // change, as `is_moved` says. The rest of the image is erased, and has no fields.
  spec is_orderly =
    are_in_order(moves) and land_apart(moves) and images.fields_are_apart(source.marks)
  claim if is_orderly {
    every move in moves {
      is_moved(new_part(result.bytes, move), source, move, moves, base)
        and new_part(result.marks, move) == old_part(source.marks, move)
    }
  }

  claim every at in 0..size {
    moves.any(move => move.to <= at < move.to + move.size)
      or (result.bytes[at] == 0xff and result.marks[at] == 0)
  }

  var bytes = List.filled(size, erased_flash), marks = List.filled(size, u8(0))
  for done, move in moves {
    invariant if is_orderly {
      every i in 0..done {
        is_moved(new_part(bytes, moves[i]), source, moves[i], moves, base)
          and new_part(marks, moves[i]) == old_part(source.marks, moves[i])
      }
    }

    relocate(edit bytes[move.to..move.to + move.size], source, move, moves, base)
    marks[move.to..move.to + move.size].copy_from(source.marks[move.from..move.from + move.size])
  }

  Image { base, bytes, marks }
}

// Fills `part` with one move's bytes, and points their fields at where their targets went.
fn relocate(edit part: [u8], source: Image, move: Move, moves: [Move], base: u64) {
  require part.size == move.size, move.from + move.size <= source.bytes.size
  require i128(base) + move.to + move.size <= 1 << 64
  spec is_orderly = are_in_order(moves) and images.fields_are_apart(source.marks)
  claim if is_orderly { is_moved(part, source, move, moves, base) }

  part.copy_from(source.bytes[move.from..move.from + move.size])
  for step in 0..move.size {
    invariant if is_orderly {
      every first in 0..step { field_is_moved(part, first, source, move, moves, base) }
    }

    invariant every i in 0..move.size {
      part[i] == source.bytes[move.from + i] or is_in_field(old_part(source.marks, move), i, step)
    }

    (from, to) = (move.from + step, move.to + step)
    kind = addresses.kind_with_mark(source.marks[from]) else continue
    if step + kind.width > move.size { continue }  // Only a part of the field has moved here.

    field = source.bytes[from..from + kind.width]
    target = addresses.target(kind, field, source.base + u64(from))
    moved = moved_address(target, moves, source.base, base)

    // A field that can't reach its target keeps its old bytes, which the patch then corrects.
    _ = addresses.point_at(kind, edit part[step..step + kind.width], base + u64(to), moved)
    prove if is_orderly { field_is_moved(part, step, source, move, moves, base) }
    prove if is_orderly {
      every first in 0..step { field_is_moved(part, first, source, move, moves, base) }
    }
  }
}

// An address that's in no move stays as it is, as those of RAM and of device registers do.
fn moved_address(address: Address, moves: [Move], old_base: u64, new_base: u64) -> Address {
  claim if are_in_order(moves) { result == destination(address, moves, old_base, new_base) }

  offset = address - i128(old_base)
  move =
    moves.get(moves.partition_point(move => move.from + move.size <= offset)) else return address
  step = offset - move.from
  if 0 <= step < move.size { i128(new_base) + move.to + step } else { address }
}

// ## What the claims mean

// Whether the moves are in the order of the old image, and don't overlap there.
pub spec fn are_in_order(moves: [Move]) -> Bool {
  every j in 0..moves.size {
    every i in 0..j { moves[i].from + moves[i].size <= moves[j].from }
  }
}

// Whether the moves don't overlap in the new image.
spec fn land_apart(moves: [Move]) -> Bool {
  every j in 0..moves.size {
    every i in 0..j {
      moves[i].to + moves[i].size <= moves[j].to or moves[j].to + moves[j].size <= moves[i].to
    }
  }
}

spec fn old_part(items: [u8], move: Move) -> [u8] {
  if move.from + move.size <= items.size { items[move.from..move.from + move.size] } else { [] }
}

spec fn new_part(items: [u8], move: Move) -> [u8] {
  if move.to + move.size <= items.size { items[move.to..move.to + move.size] } else { [] }
}

// Where the byte at an address of the old image is in the new one.
spec fn destination(address: Int, moves: [Move], old_base: Int, new_base: Int) -> Int {
  offset = address - old_base
  match moves.find_where(move => move.from <= offset < move.from + move.size) {
    some(i) => new_base + moves[i].to + (offset - moves[i].from)
    none => address
  }
}

// Whether `part` has the move's bytes, with each whole field moved and no other byte changed.
spec fn is_moved(part: [u8], source: Image, move: Move, moves: [Move], base: u64) -> Bool {
  part.size == move.size
    and move.from + move.size <= source.bytes.size
    and (every first in 0..move.size { field_is_moved(part, first, source, move, moves, base) })
    and every i in 0..move.size {
      part[i] == source.bytes[move.from + i]
        or is_in_field(old_part(source.marks, move), i, move.size)
    }
}

// If a whole field begins at `first`, it points exactly to where its target went. If it can't reach
// that far, it has its old bytes. So it never wraps.
spec fn field_is_moved(
  part: [u8],
  first: Int,
  source: Image,
  move: Move,
  moves: [Move],
  base: u64,
) -> Bool {
  if not 0 <= first < part.size or move.from + part.size > source.bytes.size { return false }
  (from, place) = (move.from + first, base + move.to + first)
  kind = addresses.kind_with_mark(source.marks[from]) else return true
  if first + kind.width > part.size { return true }

  (before, after) = (source.bytes[from..from + kind.width], part[first..first + kind.width])
  target = addresses.points_to(kind, before, source.base + from)
  wanted = destination(target, moves, source.base, base)
  if addresses.can_reach(kind, place, wanted) {
    addresses.points_to(kind, after, place) == wanted
  } else {
    after == before
  }
}

// Whether the byte at `at` is in a whole field that begins before `end`.
spec fn is_in_field(marks: [u8], at: Int, end: Int) -> Bool {
  any first in 0..min(end, marks.size) {
    first <= at < first + width_of(marks[first]) <= marks.size
  }
}
