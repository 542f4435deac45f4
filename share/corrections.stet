// Encodes whatever a guess got wrong. Each correction is a varint for the number of bytes to leave
// alone, a varint for the number to replace, and then the replacements.
must not panic

import cursor
import leb128

// A correction takes two bytes to begin, so one goes on past this many bytes that were right.
const max_bridge = 2

pub fn make(guess: [u8], wanted: [u8]) -> List<u8> {
  require guess.size == wanted.size
  claim turn_into(result, guess, wanted)
  claim if guess == wanted { result.is_empty() }

  var corrections = List<u8>(), at: Size = 0
  loop {
    // The corrections so far fix all that's before `at`, and those for the rest can follow them.
    invariant at <= wanted.size and fix_first(corrections, guess, wanted, at)

    start = at + guess[at..].common_prefix(wanted[at..]).size
    if start == wanted.size { return corrections }

    end = end_of_mistake(guess, wanted, start)
    spec earlier = corrections
    leb128.put(edit corrections, u64(start - at))
    leb128.put(edit corrections, u64(end - start))
    corrections.extend(wanted[start..end])

    proof one_more_fixed(earlier, guess, wanted, at, start, end)
    at = end
  }
}

fn end_of_mistake(guess: [u8], wanted: [u8], start: Size) -> Size {
  require guess.size == wanted.size, start < wanted.size
  claim start < result <= wanted.size

  var end = start + 1
  for at in start + 1..wanted.size {
    if at - end > max_bridge { break }
    if guess[at] != wanted[at] { end = at + 1 }
  }

  end
}

// Returns none if the corrections are damaged, or go past the end of the guess.
pub fn apply(guess: [u8], corrections: [u8]) -> List<u8>? {
  claim if result is some(corrected) { corrected.size == guess.size }
  claim every wanted: List<u8> {
    if turn_into(corrections, guess, wanted) { result == wanted }
  }

  var corrected = List<u8>(), input = cursor.new(corrections)
  while not input.is_at_end() {
    invariant corrected.size <= guess.size
    invariant every wanted: List<u8> {
      if turn_into(corrections, guess, wanted) {
        corrected == wanted[..corrected.size]
          and turn_into(input.rest, guess[corrected.size..], wanted[corrected.size..])
      }
    }

    at = corrected.size
    kept = input.varint_size() catch _ { return none }
    replacements = input.length_prefixed() catch _ { return none }
    if kept + replacements.size > guess.size - at { return none }
    corrected.extend(guess[at..at + kept])
    corrected.extend(replacements)
  }

  corrected.extend(guess[corrected.size..])
  corrected
}

// ## For the proofs

// Whether these corrections turn the guess into what's wanted.
pub spec fn turn_into(corrections: [u8], guess: [u8], wanted: [u8]) -> Bool {
  claim if result { guess.size == wanted.size }
  decreases corrections.size

  if guess.size != wanted.size { return false }
  if corrections.size == 0 { return guess == wanted }
  if not has_number(corrections) or not has_number(after_number(corrections)) { return false }

  kept = leb128.first(corrections)
  replaced = leb128.first(after_number(corrections))
  rest = after_number(after_number(corrections))
  end = kept + replaced
  end <= guess.size
    and replaced <= rest.size
    and guess[..kept] == wanted[..kept]
    and rest[..replaced] == wanted[kept..end]
    and turn_into(rest[replaced..], guess[end..], wanted[end..])
}

// Corrections of any length, whereas a List in `every` has code's limit on its size.
spec data Later { corrections: List<u8> }

// Whether these fix the first `count` bytes, so that any that fix the rest can follow them.
spec fn fix_first(corrections: [u8], guess: [u8], wanted: [u8], count: Int) -> Bool {
  0 <= count <= guess.size == wanted.size and every later: Later {
    if turn_into(later.corrections, guess[count..], wanted[count..]) {
      turn_into(corrections + later.corrections, guess, wanted)
    }
  }
}

spec fn has_number(bytes: [u8]) -> Bool { 0 < leb128.end(bytes, 0) <= bytes.size }

spec fn after_number(bytes: [u8]) -> [u8] {
  if has_number(bytes) { bytes[leb128.end(bytes, 0)..] } else { [] }
}

spec fn correction(kept: Int, replacements: [u8]) -> List<u8> {
  require kept >= 0

  leb128.encoding(kept) + leb128.encoding(replacements.size) + replacements
}

proof fn one_more_fixed(
  earlier: [u8],
  guess: [u8],
  wanted: [u8],
  at: Size,
  start: Size,
  end: Size,
) {
  require at <= start <= end <= wanted.size, fix_first(earlier, guess, wanted, at)
  require guess[at..start] == wanted[at..start]
  claim fix_first(earlier + correction(start - at, wanted[start..end]), guess, wanted, end)

  added = correction(start - at, wanted[start..end])
  prove every later: Later {
    if turn_into(later.corrections, guess[end..], wanted[end..]) {
      turn_into(earlier + added + later.corrections, guess, wanted)
    }
  } by {
    reads_back(guess[at..], wanted[at..], start - at, end - start, later.corrections)
  }
}

proof fn reads_back(guess: [u8], wanted: [u8], kept: Size, replaced: Size, later: [u8]) {
  require guess.size == wanted.size, kept + replaced <= wanted.size
  require guess[..kept] == wanted[..kept]
  claim if turn_into(later, guess[kept + replaced..], wanted[kept + replaced..]) {
    turn_into(correction(kept, wanted[kept..kept + replaced]) + later, guess, wanted)
  }

  all = correction(kept, wanted[kept..kept + replaced]) + later
  leb128.reads_back(all, u64(kept))
  leb128.reads_back(after_number(all), u64(replaced))
}
