// How a whole series of readings is cut into blocks and saved, for claims to refer to. It calls
// none of the package's code. Here blocks are numbered from the start of the stream.

import ./format
import ./meaning { Saved }

part proofs/series, proofs/loading

pub spec data Series { readings: List<u64>, distances: List<Int>, interval: Int }
  where interval >= 1

pub spec fn per_segment(interval: Int) -> Int {
  require interval >= 1

  (interval + 255) / 256
}

// Returns the position of a block's restart point.
pub spec fn restart_of(interval: Int, block: Int) -> Int {
  opaque

  require interval >= 1, block >= 0
  claim result >= 0

  block / per_segment(interval) * interval
}

// Returns how far after its restart point a block begins.
pub spec fn lead_of(interval: Int, block: Int) -> Int {
  opaque

  require interval >= 1, block >= 0
  claim 0 <= result < interval and result % 256 == 0

  block % per_segment(interval) * 256
}

pub spec fn start_of(interval: Int, block: Int) -> Int {
  require interval >= 1, block >= 0

  restart_of(interval, block) + lead_of(interval, block)
}

// Returns the readings from a block's restart point to its end.
pub spec fn Series.through(self, block: Int) -> [u64] {
  require block >= 0

  restart = min(restart_of(@interval, block), @readings.size)
  @readings[restart..min(restart + min(lead_of(@interval, block) + 256, @interval), @readings.size)]
}

pub spec fn Series.length(self, block: Int) -> Int {
  require block >= 0

  max(@through(block).size - lead_of(@interval, block), 0)
}

// Whether the readings fill just this many blocks, of which the last may be unfinished.
pub spec fn Series.fills(self, count: Int) -> Bool {
  count >= 0
    and @readings.size <= start_of(@interval, count)
    and (count == 0 or start_of(@interval, count - 1) < @readings.size)
}

// Returns the bytes that the format gives a block.
pub spec fn Series.block(self, block: Int) -> [u8] {
  require block >= 0

  if @length(block) == 0 { return [] }
  format.block(@through(block), lead_of(@interval, block), @length(block), @distances)
}

// Returns the first `count` blocks.
pub spec fn Series.blocks(self, count: Int) -> [u8] {
  if count <= 0 { [] } else { @blocks(count - 1) + @block(count - 1) }
}

// Returns how many blocks the readings fill.
pub spec fn Series.block_count(self) -> Int {
  opaque

  @readings.size / @interval * per_segment(@interval) + (@readings.size % @interval + 255) / 256
}

// Whether a saved stream has just the blocks and the index that the format gives this series.
pub spec fn Series.is_saved_as(self, saved: Saved) -> Bool {
  saved.distances == @distances
    and saved.interval == @interval
    and saved.size == @readings.size
    and saved.blocks == @blocks(@block_count())
    and every segment in 0..saved.size.ceil_div(@interval) {
      saved.start_of(segment) == @blocks(segment * per_segment(@interval)).size
    }
}

// Blocks that hold a series. They needn't be the shortest, since they may have been loaded.
pub spec data Blocks { series: Series, bytes: List<u8>, offsets: List<Int> }

// Returns where a block begins. For the one after the last, that's the end of the bytes.
pub spec fn Blocks.offset(self, block: Int) -> Int { @offsets.get(block) else @bytes.size }

pub spec fn Blocks.holds(self, block: Int) -> Bool {
  opaque

  require block >= 0

  (from, to) = (@offset(block), @offset(block + 1))
  if not (0 <= from < to <= @bytes.size) { return false }
  count = @series.length(block)
  meaning.size_of(@bytes[from..to], count, @series.distances) == to - from
    and meaning.holds(
      @bytes[from..to],
      @series.distances,
      @series.through(block),
      lead_of(@series.interval, block),
      count,
    )
}

pub spec fn Blocks.is_valid(self) -> Bool {
  opaque

  @series.fills(@offsets.size) and every block in 0..@offsets.size { @holds(block) }
}

// Whether the blocks are the very ones that the format gives the series.
pub spec fn Blocks.is_exact(self) -> Bool {
  opaque

  @offset(0) == 0 and every block in 0..@offsets.size { @has_exact(block) }
}

pub spec fn Blocks.has_exact(self, block: Int) -> Bool {
  opaque

  require block >= 0

  (from, to) = (@offset(block), @offset(block + 1))
  0 <= from <= to <= @bytes.size and @bytes[from..to] == @series.block(block)
}

// Returns these blocks followed by one for some more readings.
pub spec fn Blocks.pushed(self, more: [u64]) -> Blocks {
  series = Series { ..@series, readings: @series.readings + more }
  Blocks { series, bytes: @bytes + series.block(@offsets.size), offsets: @offsets + [@bytes.size] }
}

// Returns these blocks without any bytes that come before the first.
pub spec fn Blocks.without_gap(self) -> Blocks {
  gap = @offset(0).clamp(0, @bytes.size)
  Blocks { series: @series, bytes: @bytes[gap..], offsets: @offsets.map(offset => offset - gap) }
}

// Whether a saved stream without checksums has these blocks, and an index that finds them.
pub spec fn Blocks.are_in(self, saved: Saved) -> Bool {
  saved.checksums is none
    and saved.distances == @series.distances
    and saved.interval == @series.interval
    and saved.size == @series.readings.size
    and saved.blocks == @bytes
    and saved.index.size == 8 * saved.size.ceil_div(saved.interval)
    and every segment in 0..saved.size.ceil_div(saved.interval) {
      saved.start_of(segment) == @offset(segment * per_segment(saved.interval))
    }
}

pub spec fn of(saved: Saved) -> Series {
  Series { readings: saved.values(), distances: saved.distances, interval: saved.interval }
}

// Returns the blocks of a saved stream's whole segments, given where each begins.
pub spec fn whole(saved: Saved, offsets: [Int]) -> Blocks {
  end = min(saved.start_of(saved.size / saved.interval) else 0, saved.blocks.size)
  Blocks {
    series: Series {
      ..of(saved),
      readings: saved.values()[..saved.size - saved.size % saved.interval],
    },
    bytes: saved.blocks[..end],
    offsets,
  }
}
