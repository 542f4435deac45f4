// Makes and applies patches. A patch has varints for the new image's base and size, and then three
// sections, each after a varint for its length: the movement table, the corrections to the
// predicted bytes, and those to the predicted marks.
must only panic explicitly

import cursor
import leb128
import ./corrections
import ./images { Image }
import ./maps { Build }
import ./prediction { Move, Offset }

// The moves have to be inside both images, in the order of the old one, and not overlap there. How
// well they're chosen only changes the size of the patch.
pub fn make(source: Image, wanted: Image, moves: [Move]) -> List<u8> {
  // **Exactness.** The patch gives exactly the new image, however wrong the prediction was.
  claim apply(source, result) == wanted

  // **Only what's left is corrected.** The corrections are those for the prediction from these very
  // moves, so there are none if it was right.
  claim if moves.all(move => move.fits(source.bytes.size, wanted.bytes.size)) {
    guessed = prediction.predict(source, moves, wanted.base, wanted.bytes.size)
    split(result).byte_corrections == corrections.make(guessed.bytes, wanted.bytes)
      and split(result).mark_corrections == corrections.make(guessed.marks, wanted.marks)
  }

  // The guess is made from the table as a device will read it.
  table = movement_table(moves)
  guess = predict(source, table, wanted.base, wanted.bytes.size)
    else panic("the moves are out of order, or outside an image")

  join(
    wanted.base,
    wanted.bytes.size,
    table,
    corrections.make(guess.bytes, wanted.bytes),
    corrections.make(guess.marks, wanted.marks),
  )
}

// Returns none if the patch is malformed. One for another image may give a wrong result instead, so
// compare checksums.
pub fn apply(source: Image, patch: [u8]) -> Image? {
  claim never panics

  parts = split(patch) catch _ { return none }
  if not images.fits_in_memory(parts.base, parts.size) { return none }
  guess = try predict(source, parts.table, parts.base, parts.size)
  Image {
    base: parts.base,
    bytes: try corrections.apply(guess.bytes, parts.byte_corrections),
    marks: try corrections.apply(guess.marks, parts.mark_corrections),
  }
}

// What a device keeps in a slot.
pub data Firmware { image: List<u8>, field_table: List<u8> }

// Applies a patch as a device does, which knows its fields only from their table.
pub fn apply_on_device(image: [u8], field_table: [u8], patch: [u8]) -> Firmware? {
  claim never panics

  built = try apply(try images.with_field_table(copy image, field_table), patch)
  Firmware { field_table: built.field_table(), image: built.bytes }
}

// **Exactness on a device.** From the old image and the table that the server made for it, a patch
// gives exactly the new image, and the table that the server will expect the next time.
pub proof fn is_exact_on_device(before: Build, after: Build, moves: [Move]) {
  claim if make(before.image, after.image, moves) returns patch {
    apply_on_device(before.image.bytes, before.image.field_table(), patch)
      == Firmware { image: after.image.bytes, field_table: after.image.field_table() }
  }
}

fn predict(source: Image, table: [u8], base: u64, size: Size) -> Image? {
  require images.fits_in_memory(base, size)
  claim if result is some(guess) { guess.base == base and guess.bytes.size == size }
  claim every moves: List<Move> {
    if is_table_for(table, moves, source.bytes.size, size) {
      result == prediction.predict(source, moves, base, size)
    }
  }

  prediction.predict(source, try read_moves(table, source.bytes.size, size), base, size)
}

// ## The movement table
// Each move is three varints: the gap since the previous move in the old image, the same in the new
// image, which may be negative and so is in zigzag form, and the size.

fn movement_table(moves: [Move]) -> List<u8> {
  claim result == entries(moves, 0) and prediction.are_in_order(moves)

  var table = List<u8>(), previous = Move { from: 0, to: 0, size: 0 }
  for done, move in moves {
    invariant previous == move_before(moves, done) and prediction.are_in_order(moves[..done])
    invariant table + entries(moves, done) == entries(moves, 0)

    gap = u64.of(move.from - (previous.from + previous.size))
      else panic("the moves are out of order")
    leb128.put(edit table, gap)
    leb128.put_zigzag(edit table, move.to - (previous.to + previous.size))
    leb128.put(edit table, u64(move.size))
    previous = move
  }

  table
}

fn read_moves(table: [u8], old_size: Size, new_size: Size) -> List<Move>? {
  claim if result is some(moves) { moves.all(move => move.fits(old_size, new_size)) }
  claim every written: List<Move> {
    if is_table_for(table, written, old_size, new_size) { result == written }
  }

  var input = cursor.new(table), moves = List<Move>(), previous = Move { from: 0, to: 0, size: 0 }
  while not input.is_at_end() {
    invariant previous == move_before(moves, moves.size)
    invariant every written: List<Move> {
      if is_table_for(table, written, old_size, new_size) {
        moves.is_prefix_of(written) and input.rest == entries(written, moves.size)
      }
    }

    prove every written: List<Move> {
      if is_table_for(table, written, old_size, new_size) {
        moves.size < written.size and begins_with_move(input.rest, written, moves.size)
      }
    } by {
      first_entry(written, moves.size)
    }

    (old_gap, new_gap, size) = (
      input.varint_size(),
      input.zigzag_varint(),
      input.varint_size(),
    ) catch _ {
      return none
    }

    move = Move {
      from: try Offset.of(previous.from + previous.size + old_gap),
      to: try Offset.of(try new_gap.checked_add(previous.to + previous.size)),
      size: try Offset.of(size),
    }

    if not move.fits(old_size, new_size) { return none }
    moves.push(move)
    previous = move
  }

  moves
}

// ## The parts of a patch

data Parts { base: u64, size: Size, table: [u8], byte_corrections: [u8], mark_corrections: [u8] }

fn join(
  base: u64,
  size: Size,
  table: [u8],
  byte_corrections: [u8],
  mark_corrections: [u8],
) -> List<u8> {
  claim split(result) == Parts { base, size, table, byte_corrections, mark_corrections }

  var patch = List<u8>()
  leb128.put(edit patch, base)
  leb128.put(edit patch, u64(size))
  cursor.put_length_prefixed(edit patch, table)
  cursor.put_length_prefixed(edit patch, byte_corrections)
  cursor.put_length_prefixed(edit patch, mark_corrections)
  patch
}

fn split(patch: [u8]) -> Parts {
  var input = cursor.new(patch)
  Parts {
    base: input.varint(),
    size: input.varint_size(),
    table: input.length_prefixed(),
    byte_corrections: input.length_prefixed(),
    mark_corrections: input.length_prefixed(),
  }
}

// ## For the proofs

spec fn is_table_for(table: [u8], moves: [Move], old_size: Size, new_size: Size) -> Bool {
  prediction.are_in_order(moves)
    and moves.all(move => move.fits(old_size, new_size))
    and table == entries(moves, 0)
}

spec fn move_before(moves: [Move], index: Int) -> Move {
  if 0 < index <= moves.size { moves[index - 1] } else { Move { from: 0, to: 0, size: 0 } }
}

// The table's entries for the moves from `index` on.
spec fn entries(moves: [Move], index: Int) -> List<u8> {
  decreases moves.size - index

  if not 0 <= index < moves.size { return [] }
  (previous, move) = (move_before(moves, index), moves[index])
  leb128.encoding(max(move.from - (previous.from + previous.size), 0))
    + leb128.encoding(leb128.zigzag(move.to - (previous.to + previous.size)))
    + leb128.encoding(move.size)
    + entries(moves, index + 1)
}

spec fn after_number(bytes: [u8]) -> [u8] { bytes[leb128.end(bytes, 0)..] }

spec fn begins_with(bytes: [u8], number: Int) -> Bool {
  leb128.end(bytes, 0) > 0 and leb128.first(bytes) == number
}

spec fn begins_with_move(first: [u8], moves: [Move], index: Int) -> Bool {
  if not 0 <= index < moves.size { return false }
  (previous, move) = (move_before(moves, index), moves[index])
  (second, third) = (after_number(first), after_number(after_number(first)))
  begins_with(first, move.from - (previous.from + previous.size))
    and begins_with(second, leb128.zigzag(move.to - (previous.to + previous.size)))
    and begins_with(third, move.size)
    and after_number(third) == entries(moves, index + 1)
}

proof fn first_entry(moves: [Move], index: Int) {
  require 0 <= index < moves.size, prediction.are_in_order(moves)
  claim begins_with_move(entries(moves, index), moves, index)
}
