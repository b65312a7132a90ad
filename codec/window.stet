// Holds the block that's being encoded or decoded, and the values before it that predict it.
//
// Blocks take turns in a ring, so a window stays small enough for the processor's cache however
// long its segment is. Before the ring comes a lead-in, which has the values that precede the
// ring's first block: zeros after a restart, and the end of the last lap after that. So a block's
// predictions are always in one piece.

import ./format
import ./meaning
import ./survey { block_size }

part proofs/window

pub type Distance = Int where 1 <= it <= 0xffff_ffff

// How far back a window can predict from.
pub type Reach = u32

// The two values before a block, the earlier one first. Those before a restart point are zero.
pub type Tail = [u64; 2]

// A ring of up to this many values is allocated at once. A larger one doubles as it's used.
const first_size = 16 * block_size

pub type Window {
  pub readonly reach: Reach,

  // The lead-in and the ring, and where the block begins in them.
  values: List<u64>,
  pub readonly start: Size,
  has_wrapped: Bool = false,
} where 2 <= start and start + block_size <= values.size
  claim lead_for(@reach) <= @start and @values.size <= end_for(@reach)
  claim (@start - lead_for(@reach)) % block_size == 0
  claim if @has_wrapped { @values.size == end_for(@reach) }

// Returns a window at a restart point. Whatever its reach, it keeps the block's tail.
pub fn Window.new(reach: Reach) -> Window {
  claim result.reach == reach and result.is_fresh()

  values = List.filled(min(end_for(reach), first_size), u64(0))
  Window { reach, values, start: lead_for(reach) }
}

// Returns a window for decoding blocks that look no further back than their tail.
pub inline fn Window.tail_only() -> Window { Window.new(0) }

pub inline fn Window.is_tail_only(self) -> Bool { @reach == 0 }

// Returns a window that just holds a block's values, and isn't used to predict them.
pub inline fn Window.block_only() -> Window { Window.new(0) }

// Returns how far back any of the distances can look, within a segment of this size. It's never 0,
// so the two windows above can be told from one that has a history.
pub fn reach_of(distances: [Distance], segment_size: Size) -> Reach {
  claim is_enough(result, distances, segment_size)

  u32(min(Int(distances.max() else 1), segment_size))
}

pub spec fn is_enough(reach: Reach, distances: [Distance], segment_size: Size) -> Bool {
  reach >= min(1, segment_size)
    and every distance in distances { reach >= min(distance, segment_size) }
}

// This is a multiple of 8, so that blocks are aligned for vectors.
fn lead_for(reach: Reach) -> Size { (Int(reach).clamp(8, block_size) + 7) / 8 * 8 }

// Returns where the ring ends. If the lead-in has all the history, it needs only one block.
fn end_for(reach: Reach) -> Size {
  history = if reach <= block_size { 0 } else { Int(reach).round_up(block_size) }
  lead_for(reach) + history + block_size
}

// Whether the window has what its block is predicted from, given the values since the restart
// point.
pub spec fn Window.follows(self, past: [u64]) -> Bool {
  opaque

  @tail() == meaning.tail_at(past, past.size)
    and (past.size >= @reach or @is_anchored(past.size))
    and every back in 1..min(@reach, past.size) + 1 {
      @knows(back) and @earlier(back) == past[past.size - back]
    }
}

// Whether nothing but the block differs from what `was` had.
pub spec fn Window.is_around(self, was: Window) -> Bool {
  @reach == was.reach
    and @start == was.start
    and @has_wrapped == was.has_wrapped
    and is_same_outside(@values, was.values, @start)
}

pub spec fn is_same_outside(values: [u64], was: [u64], start: Int) -> Bool {
  values.size == was.size
    and every at in 0..values.size { start <= at < start + block_size or values[at] == was[at] }
}

// Returns the lead-in and the ring, for `start` and `source` to index.
pub inline fn Window.all(self) -> edit [u64] { @values[..] }

// Returns the block's place. If the block is short, the rest of it holds junk.
pub inline fn Window.block(self) -> edit [u64] { @values[@start..@start + block_size] }

pub inline fn Window.tail(self) -> Tail { [@values[@start - 2], @values[@start - 1]] }

pub inline fn Window.set_tail(edit self, tail: Tail) {
  claim @tail() == tail and @has_new_tail(old self)

  @values[@start - 2] = tail[0]
  @values[@start - 1] = tail[1]
}

// Returns where the block's predictions begin. The distance has to be within the window's reach, or
// else so long that every prediction lies before the restart point.
pub inline fn Window.source(self, distance: Size) -> Size {
  if distance <= @start { return @start - distance }
  if not @has_wrapped or distance > @reach { return 0 }
  @values.size - lead_for(@reach) + @start - distance
}

pub inline fn Window.predictions(self, distance: Size) -> [u64] {
  source = @source(distance)
  @values[source..source + block_size]
}

// Asks for `count` of the block's values from `first` on, as they were `distance` back, to be
// brought into the cache. A distance of 0 gives their own places.
pub inline fn Window.prefetch(self, first: Size, count: Size, distance: Size) {
  require first <= block_size, count <= block_size

  source = @source(distance) + first
  for at in 0..count by 8 { @values.prefetch(source + at) }
}

// Goes on to the next block.
pub fn Window.advance(edit self) {
  claim @is_after(old self)

  next = @start + block_size
  end = end_for(@reach)
  if next + block_size > end {
    lead = lead_for(@reach)
    @values.copy_items(next - lead, 0, lead)
    @start = lead
    @has_wrapped = true
    return
  }

  if next + block_size > @values.size {
    more = min(@values.size, end - @values.size)
    @values.reserve_exact(more)
    @values.grow_by(more, 0)
  }

  @start = next
}

// Forgets all that came before the block, as a restart point does.
pub fn Window.restart(edit self) {
  claim @reach == old @reach and @is_fresh()

  @start = lead_for(@reach)
  @has_wrapped = false
  @values[..@start].fill(0)
}
