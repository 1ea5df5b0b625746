// Spaces numbers out, so that any two differ in three bits at least. With one bit wrong, a number
// is then never taken for another, and is still nearer to what it was than to any other.

// One or two wrong bits change a u64 by a power of two, or by the sum or the difference of two.
// This divides none of those, and it's small enough that any Size times it fits in a u64.
const step: u64 = 131

pub fn encode(number: Size) -> u64 { u64(number) * step }

// Returns none if no number is written that way.
pub fn decode(word: u64) -> Size? {
  if word % step == 0 { Size.of(word / step) } else { none }
}

// Whether they differ in one bit at most.
pub fn is_near(word: u64, other: u64) -> Bool { (word ^ other).count_ones() <= 1 }
