// Finds a live stream's readings, wherever it has them.

part of floatstream

// Returns the first of the newest readings, which can be read with no decoding.
fn Stream.first_at_hand(self) -> Int {
  min(@first_held(), @block_start - if @newest is some(kept) { kept.size } else { 0 })
}

// Returns the first reading in the window, which has the unfinished block and the history that
// predicts it.
inline fn Stream.first_held(self) -> Int {
  reach = if @window is some(window) { Int(window.reach) } else { 0 }
  @block_start - min(reach, @block_start % @options.restart_interval)
}

// Gives the sink the readings in a range.
fn Stream.scan(self, from: Size, to: Size, edit sink: any Sink) {
  require from <= to <= @size

  claim sink.has_taken(old sink, @readings[from..to])

  spec was = sink

  first_held = @first_held()
  if @newest is some(kept) and @block_start - kept.size <= from < min(to, first_held) {
    first_kept = @block_start - kept.size
    sink.put(kept.value[from - first_kept..min(to, first_held) - first_kept])
  } else if from < min(to, first_held) {
    @finished.scan(
      @options.distances,
      @options.restart_interval,
      from,
      min(to, first_held),
      edit sink,
    )
  }

  if @window is some(window) {
    var at = max(from, first_held)
    while at < min(to, @flushed()) {
      invariant max(from, first_held) <= at <= max(max(from, first_held), min(to, @flushed()))
      invariant sink.has_taken(was, @readings[from..min(at, to)])

      end = min(min(to, at + block_size), if at < @block_start { @block_start } else { @flushed() })
      proof if at < @block_start {
        windows.has_history(window, @finished.past(), @block_start - at, end - at)
      }

      sink.put(
        if at < @block_start {
          window.predictions(@block_start - at)[..end - at]
        } else {
          window.block()[at - @block_start..end - @block_start]
        }
      )
      at = end
    }
  }

  if max(from, @flushed()) < to {
    sink.put(@staged()[max(from - @flushed(), 0)..to - @flushed()])
  }
}
