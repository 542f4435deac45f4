// Guesses the new image from the old one and a movement table. The server and the device make the
// same guess, so a patch only has to correct it. That makes this part of the patch format.
must not panic

import ./addresses { Address }
import ./files
import ./images { Image }

// The guess for a byte that no move covers.
pub const erased_flash: u8 = 0xff

pub type Offset = Int where 0 <= it <= files.max_size

// `size` bytes at `from` in the old image are at `to` in the new one.
pub data Move { from: Offset, to: Offset, size: Offset }

pub fn Move.fits(self, old_size: Size, new_size: Size) -> Bool {
  @from + @size <= old_size and @to + @size <= new_size
}

// The moves should be in the order of the old image, and not overlap there.
pub fn predict(source: Image, moves: [Move], base: u64, size: Size) -> Image {
  require images.fits_in_memory(base, size)
  require moves.all(move => move.fits(source.bytes.size, size))
  claim result.base == base and result.bytes.size == size

  var bytes = List.filled(size, erased_flash), marks = List.filled(size, u8(0))
  for move in moves {
    bytes[move.to..move.to + move.size].copy_from(source.bytes[move.from..move.from + move.size])
    marks[move.to..move.to + move.size].copy_from(source.marks[move.from..move.from + move.size])

    for step in 0..move.size {
      (from, to) = (move.from + step, move.to + step)
      kind = addresses.kind_with_mark(source.marks[from]) else continue
      if step + kind.width > move.size { continue }  // Only a part of the field has moved here.

      field = source.bytes[from..from + kind.width]
      target = addresses.target(kind, field, source.base + u64(from))
      moved = moved_address(target, moves, source.base, base)

      // A field that can't reach its target keeps its old bytes, which the patch then corrects.
      _ = addresses.point_at(kind, edit bytes[to..to + kind.width], base + u64(to), moved)
    }
  }

  Image { base, bytes, marks }
}

// An address that's in no move stays as it is, as those of RAM and of device registers do.
fn moved_address(address: Address, moves: [Move], old_base: u64, new_base: u64) -> Address {
  offset = address - i128(old_base)
  move =
    moves.get(moves.partition_point(move => move.from + move.size <= offset)) else return address
  step = offset - move.from
  if 0 <= step < move.size { i128(new_base) + move.to + step } else { address }
}
