// The two forms in which readings are added: doubles, and their bit patterns.

pub trait Reading {
  pattern(self) -> u64
    claim result == @spec_pattern()

  spec spec_pattern(self) -> u64

  // Writes the patterns of many readings at once.
  write(readings: [Self], edit room: [u64])
    require room.size == readings.size
    claim room == patterns(readings)
}

pub spec fn patterns<T: Reading>(readings: [T]) -> [u64] {
  readings.map(reading => reading.spec_pattern())
}

pub u64 is Reading {
  inline fn pattern(self) -> u64 { self }
  spec fn spec_pattern(self) -> u64 { self }
  inline fn write(readings: [u64], edit room: [u64]) { room.copy_from(readings) }
}

pub F64 is Reading {
  inline fn pattern(self) -> u64 { @bits() }
  spec fn spec_pattern(self) -> u64 { @bits() }
  inline fn write(readings: [F64], edit room: [u64]) { to_bits(readings, edit room) }
}

// This goes by rows, to get a version for AVX-512.
simd fn to_bits(readings: [F64], edit bits: [u64]) {
  require bits.size == readings.size

  claim every i in 0..bits.size { bits[i] == readings[i].bits() }

  whole = readings.size - readings.size % 8
  for at in 0..whole by 8 {
    var row = [u64(0); 8]
    for k in 0..8 { row[k] = readings[at + k].bits() }
    for k in 0..8 { bits[at + k] = row[k] }
  }

  for i in whole..readings.size { bits[i] = readings[i].bits() }
}
