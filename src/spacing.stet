// Spaces numbers out, so that any two differ in three bits at least. With one bit wrong, a number
// is then never taken for another, and is still nearer to what it was than to any other.

// One or two wrong bits change a u64 by a power of two, or by the sum or the difference of two.
// This divides none of those, and it's small enough that any Size times it fits in a u64.
const step: u64 = 131

pub fn encode(number: Size) -> u64 { u64(number) * step }

// Returns none if no number is written that way.
pub fn decode(word: u64) -> Size? {
  if word % step == 0 { Size.of(word / step) } else { none }
}

// Whether they differ in one bit at most.
pub fn is_near(word: u64, other: u64) -> Bool { (word ^ other).count_ones() <= 1 }

// No word is within a bit of two numbers.
pub proof fn is_near_one_at_most(word: u64, first: u64, second: u64) {
  require decode(first) is not none, decode(second) is not none
  require is_near(word, first), is_near(word, second)
  claim first == second

  differ_by_a_power(word, first)
  differ_by_a_power(word, second)
  prove every i in 0..64 {
    every j in 0..64 {
      ((1 << i) + (1 << j)) % step != 0 and ((1 << i) % step != (1 << j) % step or i == j)
    }
  }
}

proof fn differ_by_a_power(word: u64, other: u64) {
  require is_near(word, other)
  claim word == other
    or any bit in 0..64 { word == other + (1 << bit) or other == word + (1 << bit) }

  prove word == other +% (word ^ other) and word >= other
    or other == word +% (word ^ other) and other >= word by bits
  prove word == other or any bit in 0..64 { (word ^ other) == u64(1) << bit } by bits
}

// Whether `spoiled` is `bytes`, apart from one bit of the byte at `at`.
pub spec fn has_one_wrong_bit(spoiled: [u8], bytes: [u8], at: Int) -> Bool {
  spoiled.size == bytes.size
    and 0 <= at < bytes.size
    and (spoiled[at] ^ bytes[at]).count_ones() == 1
    and every other in 0..bytes.size { other == at or spoiled[other] == bytes[other] }
}

pub proof fn word_stays_near(spoiled: [u8], bytes: [u8], at: Int, start: Int) {
  require has_one_wrong_bit(spoiled, bytes, at), 0 <= start <= bytes.size - 8
  claim is_near(spoiled.load_le64(start), bytes.load_le64(start))

  loaded_word_has_bytes(spoiled, start)
  loaded_word_has_bytes(bytes, start)
  is_near_by_bytes(spoiled.load_le64(start), bytes.load_le64(start), (at - start).clamp(0, 7))
}

proof fn is_near_by_bytes(word: u64, other: u64, at: Int) {
  require 0 <= at < 8,
    every index in 0..8 {
      if index == at {
        is_near(byte_of(word, index), byte_of(other, index))
      } else {
        byte_of(word, index) == byte_of(other, index)
      }
    }

  claim is_near(word, other) by bits
}
