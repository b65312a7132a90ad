// Saves only what's new. A log is a whole save, followed by any number of updates.

part of floatstream

// Returns an update, which is bytes that hold the readings from `position` to the end. If there are
// none, it's no bytes at all.
pub fn Stream.update_from(self, position: Int) -> List<u8> fails OutOfRange {
  if not (0 <= position <= @size) { fail OutOfRange { from: position, to: @size, size: @size } }
  if position == @size { return [] }

  (is_raw, body) = @smallest_body(position)
  update = Update { position, is_raw, body }
  update.to_bytes(@options.checksum(), @context(position))
}

// Returns the readings from `position` on, either raw or as a whole save, and whether they're raw.
fn Stream.smallest_body(self, position: Size) -> (Bool, List<u8>) {
  require position < @size

  raw_size = 8 * (@size - position)
  if raw_size > saved.least_size(@options.distances.size) {
    var newest = Stream.new(@options)
    @scan(position, @size, edit newest)
    bytes = newest.to_bytes()
    if bytes.size < raw_size { return (false, bytes) }
  }

  (true, @words(position, @size))
}

// Returns the readings that an update from this position has to follow.
fn Stream.context(self, position: Size) -> List<u8> {
  require position <= @size

  @words(max(position - context_size, 0), position)
}

fn Stream.words(self, from: Size, to: Size) -> List<u8> {
  require from <= to <= @size

  var words = Words.new(to - from)
  @scan(from, to, edit words)
  words.finish()
}

fn Options.checksum(self) -> u32 { updates.options_checksum(@restart_interval, @distances) }
