// Counts what a disk is asked to do, and prices it in simulated time.
import ./device { sector_size }

const sectors_per_mebibyte = (1 << 20) / sector_size

pub type Price = Duration where it >= 0s

// What a disk charges for a seek, for each mebibyte that's read or written, and for a flush.
pub data Prices { seek: Price, mebibyte: Price, flush: Price }

pub const hard_disk = Prices { seek: 8ms, mebibyte: 7ms, flush: 4ms }
pub const solid_state = Prices { seek: 60us, mebibyte: 2ms, flush: 500us }

// A seek is a transfer that doesn't start where the one before it ended.
pub data Traffic {
  seeks: Int = 0,
  sectors_read: Int = 0,
  sectors_written: Int = 0,
  flushes: Int = 0,
}

pub fn Prices.of(self, traffic: Traffic) -> Duration {
  // It's the true total, rounded down to a microsecond, if a Duration can hold that.
  spec bytes = (traffic.sectors_read + traffic.sectors_written) * 512
  spec total = @seek.micros() * traffic.seeks
    + @mebibyte.micros() * bytes / (1 << 20)
    + @flush.micros() * traffic.flushes
  claim if traffic.seeks >= 0 and bytes >= 0 and traffic.flushes >= 0 {
    result.micros() == min(total, 1 << 60)
  }

  sectors = traffic.sectors_read + traffic.sectors_written
  transfers = scaled(@mebibyte, sectors, sectors_per_mebibyte)
  @seek * traffic.seeks + transfers + @flush * traffic.flushes
}

// Returns `cost * count / unit`. Only the result stops at the ends of a Duration's range, where
// with those operators the product would too.
pub fn scaled(cost: Duration, count: Int, unit: Int) -> Duration {
  require unit > 0

  micros = i128(cost.micros()) * i128(count) / i128(unit)
  Int(micros.clamp(-(1 << 60), 1 << 60)) * 1us
}

// Follows the disk's head. The same type counts real transfers and rehearses planned ones, so
// estimates and reports are in the same terms.
pub type Meter { head: Int? = none, pub readonly traffic: Traffic = Traffic {} }

pub fn Meter.new() -> Meter { Meter {} }

// Returns a meter that has counted nothing, with its head where this one's is.
pub fn Meter.rehearsal(self) -> Meter { Meter { head: @head } }

pub fn Meter.read(edit self, sector: Int, count: Int) {
  @move_over(sector, count)
  @traffic.sectors_read += count
}

pub fn Meter.write(edit self, sector: Int, count: Int) {
  @move_over(sector, count)
  @traffic.sectors_written += count
}

pub fn Meter.flush(edit self) { @traffic.flushes += 1 }

fn Meter.move_over(edit self, sector: Int, count: Int) {
  if @head != sector { @traffic.seeks += 1 }
  @head = sector + count
}
