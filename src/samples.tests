// Bytes for tests to write.
import ./device { sector_size }

// No byte is zero, and different seeds give different bytes.
pub fn pattern(size: Int, seed: Int) -> List<u8> {
  List.filled_by(size, at => u8((at + at / 251 + seed * 37) % 255 + 1))
}

// Each value fills one sector.
pub fn sectors_of(values: [u8]) -> List<u8> {
  values.flat_map(value => List.filled(sector_size, value))
}
