// The rules that involve several calls, made as a user would make them. This file has no `pub
// module` line, so users can't import it.

import ./codec/meaning
import ./floatstream { Reader }

// Rule 3. Two saved streams that have the same header, and the same segments from a read's restart
// point on, give the same answer to that read. Their earlier bytes and index entries can be
// anything.
pub proof fn read_needs_nothing_earlier(one: Reader, other: Reader, from: Int, to: Int) {
  require one.options == other.options, one.size == other.size, 0 <= from <= to <= one.size

  spec interval = one.options.restart_interval

  require every segment in from / interval..(to - 1) / interval + 1 {
    one.saved().bytes_of(segment) == other.saved().bytes_of(segment)
  }

  claim (one.read_bits(from, to) succeeds) == (other.read_bits(from, to) succeeds)
  claim if one.read_bits(from, to) returns readings { other.read_bits(from, to) == readings }
}
