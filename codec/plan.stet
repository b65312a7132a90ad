// Works out which of a segment's blocks a read has to decode, if each block's tail is known.
//
// A block that looks further back than its tail needs the values that predict it, and so on back.
// Only the part of a block that's needed is followed, so an hour of a daily cycle needs a block or
// two from each earlier day.

import ./block
import ./meaning
import ./survey { block_size }
import ./window { Distance, Reach }

part proofs/plan

// A segment has fewer than 2^32 values.
pub type BlockNumber = Int where 0 <= it < (1 << 32) / block_size

// The part of a block that's needed. It's empty if none is.
pub data Span { from: u16 = block_size, to: u16 = 0 }

pub type Plan {
  // The spans run backward from the last block of the range.
  pub readonly last: BlockNumber = 0,
  spans: List<Span> = [],

  // The longest distance among the blocks that are needed, if any looks past its tail.
  pub readonly reach: Reach = 0,
}
  claim @spans.size <= @last + 1

pub fn Plan.new() -> Plan { Plan {} }

// Returns the block where a window has to start, as if that were a restart point.
pub fn Plan.first(self) -> Size { @last + 1 - @spans.size }

pub inline fn Plan.needs(self, number: Size) -> Bool {
  @spans.get(@last - number) is some(span) and span.to > 0
}

// Returns about how many blocks could be decoded in the time that it takes to make and follow.
pub fn Plan.cost(self) -> Size { @spans.count(span => span.to > 0) + @spans.size / 16 }

pub spec fn Plan.span(self, number: Int) -> Span { @spans.get(@last - number) else Span {} }

// Whether the value at this position is needed.
pub spec fn Plan.covers(self, at: Int) -> Bool {
  span = @span(at / block_size)
  at >= 0 and span.from <= at % block_size < span.to
}

// Whether the plan has all that this block's span is predicted from.
pub spec fn Plan.supports(self, number: Int, tags: [u8], distances: [Distance]) -> Bool {
  opaque

  distance = meaning.distance_of(meaning.byte_at(tags, number), distances)
  span = @span(number)
  start = number * block_size
  first = start - distance + if distance < span.to { 0 } else { Int(span.from) }
  span.to == 0
    or distance <= 2
    or (distance <= @reach
      and (first >= 0 or @first() == 0)
      and every at in max(first, 0)..min(start - distance + span.to, start) { @covers(at) })
}

// Plans for the values in `from..to`, given the first byte of each of the segment's blocks.
pub fn Plan.make(edit self, tags: [u8], distances: [Distance], from: Size, to: Size) {
  require from < to < 1 << 32
  proved require (to - 1) / block_size < tags.size

  claim @last == (to - 1) / block_size and @first() <= from / block_size
  claim every at in from..to { @covers(at) }
  claim every number in 0..@last + 1 { @supports(number, tags, distances) }

  @spans.clear()
  @last = (to - 1) / block_size
  @reach = 0
  @add(from, to)

  var back: Size = 0
  while back < @spans.size {
    invariant every later in @last + 1 - back..@last + 1 { @supports(later, tags, distances) }

    spec before = self
    span = @spans[back]
    number = @last - back
    back += 1
    if span.to == 0 { continue }
    tag = tags.get(number) else panic("every block in the range has a tag")
    distance = block.far_distance(tag, distances) else continue
    @reach = max(@reach, u32(distance))

    // If the span is predicted from within its block, it depends on the block's start.
    start = number * block_size
    first = start - distance + if distance < span.to { 0 } else { Int(span.from) }

    // Only a window that starts at the restart point has nothing but zeros before it.
    if first < 0 { @spans.grow_to(@last + 1, Span {}) }
    @add(max(first, 0), min(start - distance + span.to, start))
    proof keeps_support(before, self, tags, distances, number)
  }
}

inline fn Plan.add(edit self, from: Size, to: Int) {
  require to <= (@last + 1) * block_size

  claim @last == old @last and @reach == old @reach and @spans.size >= old @spans.size
  claim every number in 0..@last + 1 {
    @span(number) == widened((old self).span(number), number, from, to)
  }

  if from >= to { return }
  spec before = self
  @spans.grow_to(@last - from / block_size + 1, Span {})
  for number in from / block_size..(to - 1) / block_size + 1 {
    invariant @last == before.last
      and @spans.size == max(before.spans.size, @last - from / block_size + 1)

    edit span = @spans[@last - number]
    span.from = min(span.from, u16(max(from - number * block_size, 0)))
    span.to = max(span.to, u16(min(to - number * block_size, block_size)))
  }
}
