// Reads a save in place.

part of floatstream

// Reads ranges from a saved stream, without copying its bytes.
pub type Reader { pub readonly options: Options, pub readonly size: Size, sections: Sections }
  claim @sections.index.size == 8 * @size.ceil_div(@options.restart_interval)

// This looks only at the header. Damage in a segment is found by the reads that reach it.
pub fn Reader.open(bytes: [u8]) -> Reader fails Damaged {
  claim never panics
  claim terminates
  claim succeeds == (meaning.parse(bytes) is not none)
  claim if succeeds { meaning.parse(bytes) == result.saved() }

  (header, sections) = saved.split(bytes)
  options = Options { distances: header.distances, restart_interval: header.restart_interval }
  Reader { options, size: header.size, sections }
}

// Returns the readings at `from` and after it, up to but not including `to`.
pub fn Reader.read(self, from: Int, to: Int) -> List<F64> fails OutOfRange | Damaged {
  claim never panics
  claim terminates
  claim (fails OutOfRange) == not (0 <= from <= to <= @size)
  claim succeeds == (0 <= from <= to <= @size and @saved().can_read(from, to))
  claim if succeeds { are_doubles(result, @saved().values()[from..to]) }

  var doubles = Doubles.new(@room_for<F64>(from, to))
  @scan(from, to, edit doubles)
  doubles.finish()
}

pub fn Reader.read_bits(self, from: Int, to: Int) -> List<u64> fails OutOfRange | Damaged {
  claim never panics
  claim terminates
  claim (fails OutOfRange) == not (0 <= from <= to <= @size)
  claim succeeds == (0 <= from <= to <= @size and @saved().can_read(from, to))
  claim if succeeds { result == @saved().values()[from..to] }

  var bits = Bits { list: @room_for<u64>(from, to) }
  @scan(from, to, edit bits)
  take bits.list
}

// A Reader makes room for this many readings on the header's word, which takes 8 MB.
const longest_unchecked = 1 << 20

// Returns an empty list with room for a range. A damaged header can promise more readings than
// memory holds, so a long range is checked first, to see that they're there.
fn Reader.room_for<T: Owned>(self, from: Int, to: Int) -> List<T> fails OutOfRange | Damaged {
  claim (fails OutOfRange) == not (0 <= from <= to <= @size)
  claim if fails Damaged(_) { not @saved().can_read(from, to) }
  claim if succeeds { result.is_empty() }

  if 0 <= from <= to <= @size and to - from > longest_unchecked { @check(from, to) }
  list_for<T>(from, to, @size)
}

fn Reader.check(self, from: Size, to: Size) fails Damaged {
  require from <= to <= @size

  claim succeeds == @saved().can_read(from, to)

  @segments().check(from, to) catch e { fail :bad_segment(e.restart) }
}

fn Reader.scan(self, from: Size, to: Size, edit sink: any Sink) fails Damaged {
  require from <= to <= @size

  claim succeeds == @saved().can_read(from, to)
  claim if succeeds { sink.has_taken(old sink, @saved().values()[from..to]) }

  @segments().scan(from, to, edit sink) catch e { fail :bad_segment(e.restart) }
}

// Returns the parts of the bytes, in the terms of codec/meaning.stet.
internal spec fn Reader.saved(self) -> Saved { @segments().saved() }

fn Reader.segments(self) -> Segments {
  Segments {
    distances: @options.distances,
    restart_interval: @options.restart_interval,
    size: @size,
    sections: @sections,
  }
}
