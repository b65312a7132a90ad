// Finds a live stream's readings, wherever it has them.

part of floatstream

// Where a stream's readings are read from. Each place ends where the next begins.
data Whereabouts {
  // The readings before this have to be decoded from the finished blocks. The rest are at hand, and
  // the first of them are in `newest`, if that goes further back than the window does.
  first_at_hand: Int,

  // The window has the history that predicts the unfinished block, and then that block.
  window_start: Int,

  stage_start: Int,
}

inline fn Stream.whereabouts(self) -> Whereabouts {
  reach = if @window is some(window) { Int(window.reach) } else { 0 }
  window_start = @block_start - min(reach, @block_start % @options.restart_interval)
  newest_start = @block_start - if @newest is some(newest) { newest.size } else { 0 }
  Whereabouts {
    first_at_hand: min(newest_start, window_start),
    window_start,
    stage_start: @flushed(),
  }
}

// Gives the sink the readings in a range.
fn Stream.scan(self, from: Size, to: Size, edit sink: any Sink) {
  require from <= to <= @size

  claim sink.has_taken(old sink, @readings[from..to])

  spec was = sink
  Whereabouts { first_at_hand, window_start, stage_start } = @whereabouts()

  older_end = min(to, window_start)
  if @newest is some(newest) and first_at_hand <= from < older_end {
    sink.put(newest.value[from - first_at_hand..older_end - first_at_hand])
  } else if from < older_end {
    @finished.scan(@options.distances, @options.restart_interval, from, older_end, edit sink)
  }

  if @window is some(window) {
    var at = max(from, window_start)
    while at < min(to, stage_start) {
      invariant max(from, window_start) <= at <= max(max(from, window_start), min(to, stage_start))
      invariant sink.has_taken(was, @readings[from..min(at, to)])

      end = min(
        min(to, at + block_size),
        if at < @block_start { @block_start } else { stage_start },
      )
      proof if at < @block_start {
        windows.has_history(window, @finished.past(), @block_start - at, end - at)
      }

      sink.put(
        if at < @block_start {
          window.predictions(@block_start - at)[..end - at]
        } else {
          window.block()[at - @block_start..end - @block_start]
        }
      )
      at = end
    }
  }

  if max(from, stage_start) < to {
    sink.put(@staged()[max(from - stage_start, 0)..to - stage_start])
  }
}
