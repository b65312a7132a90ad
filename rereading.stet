// Reads a stream's earlier readings again, to check updates that repeat them. Those mostly come in
// order, so this keeps its place from one to the next.

part of floatstream

// A read keeps at least this many readings before it, since the next update's context is there.
const kept_size = 4 * context_size

// `recent` has the readings from `first` on, as far as they've been read.
type Rereader { cursor: Cursor? = none, first: Size = 0, recent: Bits = Bits { list: [] } }

inline fn Rereader.end(self) -> Int { @first + @recent.list.size }

// Whether all that it has kept is of these readings. It still is once more are added.
spec fn Rereader.suits(self, readings: [u64], interval: Int) -> Bool {
  @end() <= readings.size
    and @recent.list == readings[@first..@end()]
    and if @cursor is some(cursor) { cursor.suits(readings, interval) } else { true }
}

// Returns readings that have been fetched.
inline fn Rereader.slice(self, from: Size, to: Size) -> [u64] {
  require @first <= from <= to <= @end()

  @recent.list[from - @first..to - @first]
}

// Gets a stream's readings in a range. The stream may have grown since the last call.
fn Rereader.fetch(edit self, stream: Stream, from: Size, to: Size) {
  require from <= to <= stream.size
  proved require @suits(stream.readings, stream.options.restart_interval)

  claim @suits(stream.readings, stream.options.restart_interval)
  claim @first <= from and to <= @end()

  Options { distances, restart_interval } = stream.options
  if not (@first <= from <= @end()) {
    @first = from - from % restart_interval % block_size
    @recent.list.clear()
  } else if from - @first > 2 * kept_size {
    @recent.list.remove_range(0, from - kept_size - @first)
    @first = from - kept_size
  }

  while @end() < to {
    invariant @first <= from and @suits(stream.readings, restart_interval)
    decreases to - @end()

    end = @end()
    if end < stream.whereabouts().first_at_hand {
      if @cursor is none { @cursor = Cursor.new() }
      edit cursor = @cursor else never
      cursor.read_on(
        stream.finished,
        distances,
        restart_interval,
        end,
        edit @recent,
        stream.readings,
      )
    } else {
      stream.scan(end, min(end + block_size, stream.size), edit @recent)
    }

    // This can't happen, but `stet add` uses no claims to see that a loop ends.
    if @end() <= end { panic("each pass adds readings") }
  }
}

// Compares the values that it's given with a stream's readings, and keeps none of them.
type Matcher {
  stream: read Stream,
  rereader: Rereader,
  position: Size,
  is_same: Bool = true,

  // Where it began, and the values that it has been given.
  start: ProofOnly<Int>,
  bits: ProofOnly<List<u64>> = proof_only([]),
}
  claim @rereader.suits(@stream.readings, @stream.options.restart_interval)
  claim 0 <= @start <= @stream.size and @is_same == @bits.is_prefix_of(@stream.readings[@start..])
  claim if @is_same { @position == @start + @bits.size }

Matcher is Sink {
  Settings = (ProofOnly<Series>, Int)
  spec fn settings(self) -> (ProofOnly<Series>, Int) { (proof_only(@stream.series()), @start) }
  spec fn taken(self) -> [u64] { @bits }

  fn put(edit self, run: [u64]) {
    end = @position + run.size
    if @is_same and end <= @stream.size {
      @rereader.fetch(@stream, @position, end)
      @is_same = @rereader.slice(@position, end) == run
      @position = end
    } else {
      @is_same = false
    }

    @bits = proof_only(@bits + run)
  }
}
