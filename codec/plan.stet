// Works out which of a segment's blocks a read has to decode, if each block's tail is known.
//
// A block that looks further back than its tail needs the values that predict it, and so on back.
// Only the part of a block that's needed is followed, so an hour of a daily cycle needs a block or
// two from each earlier day.

import ./block
import ./survey { block_size }
import ./window { Distance, Reach }

// A segment has fewer than 2^32 values.
pub type BlockNumber = Int where 0 <= it < (1 << 32) / block_size

// The part of a block that's needed. It's empty if none is.
data Span { from: u16 = block_size, to: u16 = 0 }

pub type Plan {
  // The spans run backward from the last block of the range.
  pub readonly last: BlockNumber = 0,
  spans: List<Span> = [],

  // The longest distance among the blocks that are needed, if any looks past its tail.
  pub readonly reach: Reach = 0,
}
  claim @spans.size <= @last + 1

pub fn Plan.new() -> Plan { Plan {} }

// Returns the block where a window has to start, as if that were a restart point.
pub fn Plan.first(self) -> Size { @last + 1 - @spans.size }

pub inline fn Plan.needs(self, number: Size) -> Bool {
  @spans.get(@last - number) is some(span) and span.to > 0
}

// Plans for the values in `from..to`, given the first byte of each of the segment's blocks.
pub fn Plan.make(edit self, tags: [u8], distances: [Distance], from: Size, to: Size) {
  require from < to < 1 << 32

  @spans.clear()
  @last = (to - 1) / block_size
  @reach = 0
  @add(from, to)

  var back: Size = 0
  while back < @spans.size {
    span = @spans[back]
    number = @last - back
    back += 1
    if span.to == 0 { continue }
    tag = tags.get(number) else panic("every block in the range has a tag")
    distance = block.far_distance(tag, distances) else continue
    @reach = max(@reach, u32(distance))

    // If the span is predicted from within its block, it depends on the block's start.
    start = number * block_size
    first = start - distance + if distance < span.to { 0 } else { Int(span.from) }

    // Only a window that starts at the restart point has nothing but zeros before it.
    if first < 0 { @spans.grow_to(@last + 1, Span {}) }
    @add(max(first, 0), min(start - distance + span.to, start))
  }
}

inline fn Plan.add(edit self, from: Size, to: Int) {
  require to <= (@last + 1) * block_size

  if from >= to { return }
  @spans.grow_to(@last - from / block_size + 1, Span {})
  for number in from / block_size..=(to - 1) / block_size {
    edit span = @spans[@last - number]
    span.from = min(span.from, u16(max(from - number * block_size, 0)))
    span.to = max(span.to, u16(min(to - number * block_size, block_size)))
  }
}
