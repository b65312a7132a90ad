// Where a scan puts the values that it finds.

import ./survey { block_size }
import ./window { Reach, Window }

pub trait Sink { put(edit self, run: [u64]) }

pub data Bits { list: List<u64> }

pub Bits is Sink {
  fn put(edit self, run: [u64]) { @list.extend(run) }
}

pub type Doubles { list: List<F64> }

// The list has to be empty, but may have room.
pub fn Doubles.new(take list: List<F64>) -> Doubles { Doubles { list } }

pub fn Doubles.finish(take self) -> List<F64> { take @list }

pub Doubles is Sink {
  fn put(edit self, run: [u64]) { push_floats(run, edit @list) }
}

// This goes by rows, to get a version for AVX-512.
simd fn push_floats(readings: [u64], edit out: List<F64>) {
  whole = readings.size - readings.size % 32
  for at in 0..whole by 32 {
    var row = [0.0; 32]
    for k in 0..32 { row[k] = F64.from_bits(readings[at + k]) }
    out.extend(row)
  }

  for reading in readings[whole..] { out.push(F64.from_bits(reading)) }
}

// Passes values through a window, so that it can predict those that come next.
pub type History { window: Window, filled: Size = 0 } where filled < block_size

pub fn History.new(reach: Reach) -> History { History { window: Window.new(reach) } }

pub fn History.finish(take self) -> Window { take @window }

pub History is Sink {
  fn put(edit self, run: [u64]) {
    var at: Size = 0
    while at < run.size {
      count = min(block_size - @filled, run.size - at)
      @window.block()[@filled..@filled + count].copy_from(run[at..at + count])
      if @filled + count == block_size { @window.advance() }
      @filled = (@filled + count) % block_size
      at += count
    }
  }
}
