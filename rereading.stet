// Reads a stream's earlier readings again, to check updates that repeat them. Those mostly come in
// order, so this keeps its place from one to the next.

part of floatstream

// A read keeps at least this many readings before it, since the next update's context is there.
const kept_size = 4 * context_size

// `recent` has the readings from `first` on, as far as they've been read.
type Rereader { cursor: Cursor? = none, first: Size = 0, recent: Bits = Bits { list: [] } }

inline fn Rereader.end(self) -> Int { @first + @recent.list.size }

// Returns a stream's readings in a range. The stream may have grown since the last call.
fn Rereader.read(edit self, stream: Stream, from: Size, to: Size) -> edit [u64] {
  require from <= to <= stream.size

  Options { distances, restart_interval } = stream.options
  if not (@first <= from <= @end()) {
    @first = from - from % restart_interval % block_size
    @recent.list.clear()
  } else if from - @first > 2 * kept_size {
    @recent.list.remove_range(0, from - kept_size - @first)
    @first = from - kept_size
  }

  while @end() < to {
    end = @end()
    if end < stream.first_at_hand() {
      if @cursor is none { @cursor = Cursor.new() }
      edit cursor = @cursor else never
      cursor.read_on(stream.finished, distances, restart_interval, end, edit @recent)
    } else {
      stream.scan(end, min(end + block_size, stream.size), edit @recent)
    }
  }

  @recent.list[from - @first..to - @first]
}

// Returns the first of the newest readings, which can be read with no decoding.
fn Stream.first_at_hand(self) -> Int {
  min(@first_held(), @block_start - if @newest is some(kept) { kept.size } else { 0 })
}

// Compares the values that it's given with a stream's readings, and keeps none of them.
type Matcher { stream: read Stream, rereader: Rereader, position: Size, is_same: Bool = true }

Matcher is Sink {
  Settings = Bool
  spec fn settings(self) -> Bool { true }
  spec fn taken(self) -> [u64] { [] }

  fn put(edit self, run: [u64]) {
    end = @position + run.size
    @is_same = @is_same and end <= @stream.size and @rereader.read(@stream, @position, end) == run
    if @is_same { @position = end }
  }
}
