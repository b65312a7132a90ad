// A live stream's finished blocks.
//
// Their bytes are those that are saved. Beside them it keeps a mark for each block, so that a read
// can go straight to the blocks that it needs, and not start from the restart point.

import ./block
import ./pages { Pages }
import ./plan { Plan }
import ./rows
import ./segments { Mark, RestartInterval }
import ./sinks { Sink }
import ./survey { block_size }
import ./window { Distance, Tail, Window }

// A read asks for this many blocks before it needs them.
const blocks_ahead = 4

pub type Store {
  bytes: Pages = Pages.new(),
  marks: List<Mark> = [],

  // Each block's first byte, so that planning a read needn't wait for the blocks themselves.
  tags: List<u8> = [],
}

pub fn Store.new() -> Store { Store {} }

// Returns a store of these blocks, which have to have been checked.
pub fn Store.of(blocks: [u8], take marks: List<Mark>) -> Store {
  tags = marks.map(mark => blocks.get(mark.offset) else panic("a mark is inside the blocks"))
  var bytes = Pages.new()
  bytes.extend(blocks)
  Store { bytes, marks, tags }
}

pub fn Store.byte_count(self) -> Size { @bytes.size }

pub fn Store.push(edit self, encoded: [u8], tail: Tail) {
  require not encoded.is_empty()

  @marks.push(Mark { offset: @bytes.size, tail })
  @tags.push(encoded[0])
  @bytes.extend(encoded)
}

// Asks for the places that the next `push` will write to be brought into the cache.
pub inline fn Store.prefetch_room(self) {
  @marks.prefetch(@marks.size)
  @tags.prefetch(@tags.size)
  @bytes.prefetch_room(if @marks.last() is some(last) { @bytes.size - last.offset } else { 0 })
}

// Frees the room that was kept for more blocks.
pub fn Store.shrink(edit self) {
  @bytes.shrink()
  @marks.shrink_to_fit()
}

// Adds the saved index, which says where each segment begins.
pub fn Store.write_index(self, restart_interval: RestartInterval, edit out: List<u8>) {
  for number in 0..@marks.size by restart_interval.ceil_div(block_size) {
    out.put_le_i64(@marks[number].offset)
  }
}

pub fn Store.write_blocks(self, edit out: List<u8>) {
  @bytes.visit(0, @bytes.size, piece => out.extend(piece))
}

// Gives the sink the values in `from..to`, a block at a time.
pub fn Store.scan(
  self,
  distances: [Distance],
  restart_interval: RestartInterval,
  from: Size,
  to: Size,
  edit sink: any Sink,
) {
  require from < to

  blocks_per_segment = restart_interval.ceil_div(block_size)
  var first_block = from / restart_interval * blocks_per_segment
  var restart = from - from % restart_interval
  @bytes.prefetch_table()
  var plan = Plan.new(), window = Window.new(0)
  while restart < to {
    first = max(from - restart, 0)
    end = min(to - restart, restart_interval)

    // These marks arrive while the plan waits for its tags.
    for ahead in [0, 2] { @marks.prefetch(first_block + first / block_size + ahead) }
    @marks.prefetch(first_block + end / block_size + 1)
    tags = @tags.slice(first_block, @tags.size) else panic("the range is inside the store")
    plan.make(tags, distances, first, end)
    reach = min(plan.reach, u32(restart_interval))
    if reach > window.reach { window = Window.new(reach) } else { window.restart() }

    var asked = plan.first(), pending = 0
    for number in plan.first()..=plan.last {
      while asked <= plan.last and pending <= blocks_ahead {
        if plan.needs(asked) {
          @prefetch(first_block + asked)
          pending += 1
        }

        asked += 1
      }

      if plan.needs(number) {
        pending -= 1
        start = number * block_size
        count = min(block_size, restart_interval - start)
        @decode(first_block + number, count, distances, edit window)
        if start + count > first {
          sink.put(window.block()[max(first - start, 0)..min(end - start, count)])
        }
      }

      window.advance()
    }

    first_block += blocks_per_segment
    restart += restart_interval
  }
}

// Returns a block's mark, and where the block ends.
inline fn Store.find(self, number: Int) -> (Mark, Size) {
  mark = @marks.get(number) else panic("the range is inside the store")
  (mark, if @marks.get(number + 1) is some(next) { next.offset } else { @bytes.size })
}

fn Store.prefetch(self, number: Int) {
  (mark, end) = @find(number)
  @bytes.prefetch(mark.offset, end)
}

fn Store.decode(self, number: Int, count: Size, distances: [Distance], edit window: Window) {
  require 1 <= count <= block_size

  (mark, end) = @find(number)
  window.set_tail(mark.tail)
  in_page = @bytes.rest(mark.offset)
  size = end - mark.offset
  used = if size == 1 or in_page.size >= size + rows.slack {
    block.decode(in_page, count, distances, edit window)
  } else {
    // The block is at the end of its page, and may go on in the next.
    var joined = [u8(0); 1 + rows.max_reach], at: Size = 0
    @bytes.visit(mark.offset, end, piece => {
      if at + piece.size > joined.size { panic("no block is that large") }
      joined[at..at + piece.size].copy_from(piece)
      at += piece.size
    })

    block.decode(joined, count, distances, edit window)
  }

  if used != size { panic("a stream's own blocks can be decoded") }
}
