// Reads a stream's earlier readings again, to check updates that repeat them.
//
// Recovery needs those readings twice for such an update. Its checksum covers the 256 before its
// position, and those that it repeats have to match. A scan for each update could have to follow
// the predictions all the way back to a restart point. But repeats mostly come in order, so
// recovery carries on from where the last one ended. Each of these types uses the next.
//
// - A Matcher lasts for one update. It's the sink that the update's body is decoded into, and it
//   compares each run with the stream's own readings.
// - A Rereader lasts for the whole recovery, and fetches those readings. It holds the recent ones,
//   since one update's context is what the last one repeated. It reads on from the stream if the
//   next readings are at hand, and otherwise from its cursor.
// - A Cursor decodes the finished blocks, one for each call. It chooses between moving its place to
//   the block and a plain scan, by what each would cost. It has a second place as a bookmark, for a
//   batch that's repeated many times.
// - A Place is a window that has been through a segment's blocks, so it can decode the next alone.
//
// The last two are in codec/cursor.stet, since they use the inside of a Store.

part of floatstream

// A rereader holds at least this many readings from before a fetch, if it has them, since the next
// update's context may be there. It drops the older ones once there are twice as many.
const look_back = 4 * context_size

// `recent` has the readings from `first` on, as far as they've been read.
type Rereader { cursor: Cursor? = none, first: Size = 0, recent: Bits = Bits { list: [] } }

inline fn Rereader.end(self) -> Int { @first + @recent.list.size }

// Whether all that it holds is of these readings. It still is once more are added.
spec fn Rereader.suits(self, readings: [u64], interval: Int) -> Bool {
  @end() <= readings.size
    and @recent.list == readings[@first..@end()]
    and if @cursor is some(cursor) { cursor.suits(readings, interval) } else { true }
}

// Returns readings that have been fetched.
inline fn Rereader.slice(self, from: Size, to: Size) -> [u64] {
  require @first <= from <= to <= @end()

  @recent.list[from - @first..to - @first]
}

// Gets a stream's readings in a range. The stream may have grown since the last call.
fn Rereader.fetch(edit self, stream: Stream, from: Size, to: Size) {
  require from <= to <= stream.size
  proved require @suits(stream.readings, stream.options.restart_interval)

  claim @suits(stream.readings, stream.options.restart_interval)
  claim @first <= from and to <= @end()

  Options { distances, restart_interval } = stream.options
  if not (@first <= from <= @end()) {
    @first = from - from % restart_interval % block_size
    @recent.list.clear()
  } else if from - @first > 2 * look_back {
    @recent.list.remove_range(0, from - look_back - @first)
    @first = from - look_back
  }

  while @end() < to {
    invariant @first <= from and @suits(stream.readings, restart_interval)
    decreases to - @end()

    end = @end()
    if end < stream.whereabouts().first_at_hand {
      if @cursor is none { @cursor = Cursor.new() }
      edit cursor = @cursor else never
      cursor.read_on(
        stream.finished,
        distances,
        restart_interval,
        end,
        edit @recent,
        stream.readings,
      )
    } else {
      stream.scan(end, min(end + block_size, stream.size), edit @recent)
    }

    // This can't happen, but `stet add` uses no claims to see that a loop ends.
    if @end() <= end { panic("each pass adds readings") }
  }
}

// Whether the `count` readings from `position` on are the body's first. They can take far more
// memory than their bytes do, so they're compared as they're decoded.
fn Stream.matches(self, position: Size, body: Body, count: Size, edit rereader: Rereader) -> Bool {
  require position + count <= @size, count <= body.size()
  proved require body.is_sound(), rereader.suits(@readings, @options.restart_interval)

  claim rereader.suits(@readings, @options.restart_interval)
  claim result == (@readings[position..position + count] == body.values()[..count])

  if count == 0 { return true }

  // The matcher has to change the rereader, but a record can't hold an `edit`, and a sink's `put`
  // takes nothing but values. So it owns the rereader for the scan, and then gives it back.
  var matcher = Matcher {
    stream: self,
    rereader: replace(edit rereader, Rereader {}),
    position,
    start: proof_only(position),
  }

  body.scan(0, count, edit matcher)
  rereader = take matcher.rereader
  matcher.is_same
}

// Compares the values that it's given with a stream's readings, and stores none of them.
type Matcher {
  stream: read Stream,
  rereader: Rereader,
  position: Size,
  is_same: Bool = true,

  // Where it began, and the values that it has been given.
  start: ProofOnly<Int>,
  bits: ProofOnly<List<u64>> = proof_only([]),
}
  claim @rereader.suits(@stream.readings, @stream.options.restart_interval)
  claim 0 <= @start <= @stream.size and @is_same == @bits.is_prefix_of(@stream.readings[@start..])
  claim if @is_same { @position == @start + @bits.size }

Matcher is Sink {
  Settings = (ProofOnly<Series>, Int)
  spec fn settings(self) -> (ProofOnly<Series>, Int) { (proof_only(@stream.series()), @start) }
  spec fn taken(self) -> [u64] { @bits }

  fn put(edit self, run: [u64]) {
    end = @position + run.size
    if @is_same and end <= @stream.size {
      @rereader.fetch(@stream, @position, end)
      @is_same = @rereader.slice(@position, end) == run
      @position = end
    } else {
      @is_same = false
    }

    @bits = proof_only(@bits + run)
  }
}
