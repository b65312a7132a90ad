// What several files of tests share.

import floatstream { Options, Reader, Stream }

pub type Length = Int where 0 <= it <= 1500
pub type Period = Int where 1 <= it <= 400
pub type Interval = Int where 1 <= it <= 900

// A distance that looks past a block's tail.
pub type Far = Int where 3 <= it <= 1200

// "The counter" is the doubles 0 to 999, with these options.
pub const counter_options = Options { distances: [1], restart_interval: 256 }

pub fn counter() -> List<u64> { bits_of(count_to(1000)) }

pub fn count_to(size: Int) -> List<F64> { List.filled_by(size, i => F64(i)) }

pub fn bits_of(readings: [F64]) -> List<u64> { readings.map(reading => reading.bits()) }

// What version 1 saved for 20.5, 20.5, 20.75 and 21, with the counter's options.
pub const version_1_save: List<u8> = [
  0x54, 0x46, 0x53, 0x01, 0x04, 0x00, 0x00, 0x00, 0x00, 0x00, 0x00, 0x00, 0x0b, 0x00, 0x00, 0x00,
  0x00, 0x00, 0x00, 0x00, 0x00, 0x01, 0x00, 0x00, 0x01, 0x01, 0x00, 0x00, 0x00, 0x00, 0x00, 0x00,
  0x00, 0x00, 0x00, 0x00, 0x00, 0x01, 0x0d, 0x2b, 0x29, 0x2a, 0x80, 0x34, 0x40, 0x40, 0xc0, 0x01,
]

pub fn stream_of(values: [u64], take options: Options = counter_options) -> Stream {
  var stream = Stream.new(options)
  stream.extend_bits(values)
  stream
}

pub fn saved(values: [u64], take options: Options = counter_options) -> List<u8> {
  stream_of(values, options).to_bytes()
}

pub fn read_all(bytes: [u8]) -> List<u64> {
  reader = Reader.open(bytes)
  reader.read_bits(0, reader.size)
}

pub fn flipped(take bytes: List<u8>, at: Int, bit: Int) -> List<u8> {
  bytes[at] ^= u8(1) << bit
  bytes
}
