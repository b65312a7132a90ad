// Where a scan puts the values that it finds.

import ./format
import ./survey { block_size }
import ./window as windows { Reach, Window }

pub trait Sink {
  // Whatever `put` has to leave alone. If that's nothing, use a constant Bool, since the prover
  // can't follow a `()` here.
  type Settings
  spec settings(self) -> Self.Settings

  // Returns all the values that it has been given.
  spec taken(self) -> [u64]

  put(edit self, run: [u64])
    claim @has_taken(old self, run)
}

pub spec fn Sink.has_taken(self, was: Self, values: [u64]) -> Bool {
  identical(@settings(), was.settings()) and @taken() == was.taken() + values
}

pub data Bits { list: List<u64> }

pub Bits is Sink {
  spec fn taken(self) -> [u64] { @list }
  Settings = Bool
  spec fn settings(self) -> Bool { true }
  fn put(edit self, run: [u64]) { @list.extend(run) }
}

// Keeps nothing, for a read that only looks for damage.
pub type Discard { bits: ProofOnly<List<u64>> = proof_only([]) }

pub fn Discard.new() -> Discard { Discard {} }

pub Discard is Sink {
  spec fn taken(self) -> [u64] { @bits }
  Settings = Bool
  spec fn settings(self) -> Bool { true }
  fn put(edit self, run: [u64]) { @bits = proof_only(@bits + run) }
}

// Writes each value in 8 bytes, lowest first.
pub type Words { bytes: List<u8>, bits: ProofOnly<List<u64>> = proof_only([]) }
  claim @bytes == format.words(@bits)

pub fn Words.new(room: Size) -> Words {
  claim result.taken().is_empty()

  var bytes = List<u8>()
  bytes.reserve_exact(8 * room)
  Words { bytes }
}

pub fn Words.finish(take self) -> List<u8> {
  claim result == format.words(@taken())

  take @bytes
}

// Returns the bytes of values that are already in one piece.
pub inline fn words_of(values: [u64]) -> List<u8> {
  claim result == format.words(values)

  var words = Words.new(values.size)
  words.put(values)
  words.finish()
}

pub Words is Sink {
  spec fn taken(self) -> [u64] { @bits }
  Settings = Bool
  spec fn settings(self) -> Bool { true }

  fn put(edit self, run: [u64]) {
    start = @bytes.size
    @bytes.grow_by(8 * run.size, 0)
    store_words(run, edit @bytes[start..])
    @bits = proof_only(@bits + run)
  }
}

simd fn store_words(values: [u64], edit out: [u8]) {
  require out.size == 8 * values.size

  claim out == format.words(values)

  for i in 0..values.size { out.store_le64(8 * i, values[i]) }
}

pub type Doubles { list: List<F64>, bits: ProofOnly<List<u64>> = proof_only([]) }
  claim are_doubles(@list, @bits)

pub spec fn are_doubles(doubles: [F64], bits: [u64]) -> Bool {
  doubles.size == bits.size
    and every i in 0..bits.size { identical(doubles[i], F64.from_bits(bits[i])) }
}

pub fn Doubles.new(take room: List<F64>) -> Doubles {
  proved require room.is_empty()

  claim result.taken().is_empty()

  Doubles { list: room }
}

pub fn Doubles.finish(take self) -> List<F64> {
  claim are_doubles(result, @taken())

  take @list
}

pub Doubles is Sink {
  spec fn taken(self) -> [u64] { @bits }
  Settings = Bool
  spec fn settings(self) -> Bool { true }

  fn put(edit self, run: [u64]) {
    push_floats(run, edit @list)
    @bits = proof_only(@bits + run)
  }
}

// This goes by rows, to get a version for AVX-512.
simd fn push_floats(readings: [u64], edit out: List<F64>) {
  claim is_extended(out, old out, readings, readings.size)

  spec before = out
  whole = readings.size - readings.size % 32
  for at in 0..whole by 32 {
    var row = [0.0; 32]
    for k in 0..32 { row[k] = F64.from_bits(readings[at + k]) }
    out.extend(row)
  }

  for i, reading in readings[whole..] {
    invariant is_extended(out, before, readings, whole + i)

    out.push(F64.from_bits(reading))
  }
}

spec fn is_extended(out: [F64], before: [F64], readings: [u64], count: Int) -> Bool {
  0 <= count <= readings.size and out.size == before.size + count and every i in 0..out.size {
    identical(
      out[i],
      if i < before.size { before[i] } else { F64.from_bits(readings[i - before.size]) },
    )
  }
}

// Passes values through a window, so that it can predict those that come next.
pub type History { window: Window, filled: Size = 0, past: ProofOnly<List<u64>> = proof_only([]) }
  where filled < block_size
  claim @filled == @past.size % block_size
  claim @window.follows(@past[..@past.size - @past.size % block_size])
  claim @window.block()[..@filled] == @past[@past.size - @past.size % block_size..]

pub fn History.new(reach: Reach) -> History {
  claim result.taken().is_empty() and result.reach() == reach

  window = Window.new(reach)
  History { window }
}

pub spec fn History.reach(self) -> Reach { @window.reach }

pub fn History.finish(take self) -> Window {
  claim result.reach == @reach()
  claim if @taken().size % block_size == 0 { result.follows(@taken()) }

  take @window
}

pub History is Sink {
  spec fn taken(self) -> [u64] { @past }
  Settings = Reach
  spec fn settings(self) -> Reach { @reach() }

  fn put(edit self, run: [u64]) {
    var at: Size = 0
    while at < run.size {
      count = min(block_size - @filled, run.size - at)
      @add(run[at..at + count])
      at += count
    }
  }
}

fn History.add(edit self, piece: [u64]) {
  require @filled + piece.size <= block_size

  claim @reach() == (old self).reach() and @past == old @past + piece

  @window.block()[@filled..@filled + piece.size].copy_from(piece)
  if @filled + piece.size == block_size { @window.advance() }

  @filled = (@filled + piece.size) % block_size
  @past = proof_only(@past + piece)
}
