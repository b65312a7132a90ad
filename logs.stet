// Saves only what's new, and recovers after a crash. A log is a whole save, followed by any number
// of updates.

part of floatstream

// Returns an update, which is bytes that hold the readings from `position` to the end. If there are
// none, it's no bytes at all.
pub fn Stream.update_from(self, position: Int) -> List<u8> fails OutOfRange {
  claim never panics except [too_large]
  claim terminates
  claim succeeds == (0 <= position <= @size)
  claim if succeeds {
    if position == @size {
      result.is_empty()
    } else {
      replay.is_update(result, @series(), position)
    }
  }

  claim if succeeds { result.size <= 24 + @least_body_size(position) }

  if not (0 <= position <= @size) { fail OutOfRange { from: position, to: @size, size: @size } }
  if position == @size { return [] }

  (is_raw, body) = @smallest_body(position)
  update = Update { position, is_raw, body }
  update.to_bytes(@options.checksum(), @words(updates.context_start(position), position))
}

// Returns the readings from `position` on, either raw or as a whole save, and whether they're raw.
fn Stream.smallest_body(self, position: Size) -> (Bool, List<u8>) {
  require position < @size

  claim replay.body_values(@series(), result.0, result.1) == @readings[position..]
  claim result.1.size <= @least_body_size(position)

  raw_size = 8 * (@size - position)
  if raw_size > saved.least_size(@options.distances.size) {
    var newest = Stream.new(@options)
    @scan(position, @size, edit newest)
    bytes = newest.to_bytes()
    if bytes.size < raw_size { return (false, bytes) }
  }

  (true, @words(position, @size))
}

// Returns the smaller of 8 bytes a reading from `position` on, and a whole save of just those.
internal spec fn Stream.least_body_size(self, position: Int) -> Int {
  require 0 <= position <= @size

  min(8 * (@size - position), replay.saved_size(Series {
    ..@series(),
    readings: @readings[position..],
  }))
}

// `used` is how many of the log's bytes the stream came from. Cut the log there before adding to
// it.
pub data Recovery { stream: Stream, used: Size, ending: Ending }

// Returns it in the terms of codec/replay.stet.
internal spec fn Recovery.outcome(self) -> replay.Outcome {
  replay.Outcome { stream: @stream.series(), used: @used, ending: @ending }
}

// Loads a log's whole save, and takes its updates in order until there's one that it can't. It
// fails only if the whole save is damaged, or is of version 1.
pub fn Stream.recover(log: [u8]) -> Recovery fails Damaged {
  claim never panics except [too_large]
  claim terminates
  claim succeeds == (replay.recovered(log) is not none)
  claim if succeeds { replay.recovered(log) == result.outcome() }
  claim if succeeds { result.stream.is_exact() or not replay.begins_exactly(log) }

  front = saved.front_of(log)
  var stream = Stream.from_bytes(front), used = front.size
  options = stream.options.checksum()
  var rereader = Rereader {}
  while used < log.size {
    invariant used <= log.size and replay.recovered(log) == replay.rest(stream.series(), log, used)
    decreases log.size - used

    size = stream.take_update(log[used..], options, edit rereader) catch ending {
      return Recovery { stream, used, ending }
    }

    used += size
  }

  Recovery { stream, used, ending: :complete }
}

// Adds the new readings of the update that begins these bytes, and returns its size. If it fails,
// it has added none.
fn Stream.take_update(
  edit self,
  bytes: [u8],
  options: u32,
  edit rereader: Rereader,
) -> updates.UpdateSize fails Ending {
  proved require options == replay.options_checksum(@options.restart_interval, @options.distances)
  proved require rereader.suits(@readings, @options.restart_interval)

  claim rereader.suits(@readings, @options.restart_interval)
  claim match replay.step((old self).series(), bytes) {
    :taken(readings, size) => succeeds and result == size and @readings == readings
    :refused(ending) => (fails Ending(found) and found == ending) and @readings == old @readings
  }

  update = updates.find(bytes, options, @size)
  context = @context(update.position, edit rereader)
  if not update.is_intact(bytes, context) { fail :untrusted }

  body = Body.open(update, @options) else fail :untrusted
  overlap = min(@size - update.position, body.size())
  if not @matches(update.position, body, overlap, edit rereader) { fail :untrusted }
  body.scan(overlap, body.size(), edit self)
  update.size()
}

// An update's readings.
type Body = raw([u8]) | saved(Reader)

spec fn Body.is_sound(self) -> Bool {
  if self is :saved(reader) { reader.saved().can_read(0, reader.size) } else { true }
}

spec fn Body.values(self) -> [u64] {
  match self {
    :raw(bytes) => replay.raw_values(bytes)
    :saved(reader) => reader.saved().values()
  }
}

// Returns none unless every reading can be read. Only a forged update gets this far and fails.
fn Body.open(update: Update, options: Options) -> Body? {
  spec stream = Series {
    readings: [],
    distances: options.distances,
    interval: options.restart_interval,
  }

  claim (result is none) == (replay.body_values(stream, update.is_raw, update.body) is none)
  claim if result is some(body) {
    body.is_sound() and replay.body_values(stream, update.is_raw, update.body) == body.values()
  }

  if update.is_raw {
    return if update.body.size % 8 == 0 { :raw(update.body) } else { none }
  }

  reader = Reader.open(update.body) catch _ { return none }
  if reader.options != options { return none }
  reader.check(0, reader.size) catch _ { return none }
  :saved(reader)
}

fn Body.size(self) -> Size {
  match self {
    :raw(bytes) => bytes.size / 8
    :saved(reader) => reader.size
  }
}

fn Body.scan(self, from: Size, to: Size, edit sink: any Sink) {
  require from <= to <= @size()
  proved require @is_sound()

  claim sink.has_taken(old sink, @values()[from..to])

  spec was = sink
  match self {
    :raw(bytes) => for at in from..to {
      invariant sink.has_taken(was, @values()[from..at])

      sink.put([bytes.load_le64(8 * at)])
    }

    :saved(reader) => {
      proof meaning.ranges_can_be_read(reader.saved(), from, to)
      reader.scan(from, to, edit sink) catch _ { panic("the body was checked") }
    }
  }
}

// Returns the readings that an update from this position has to follow, to check it in recovery.
fn Stream.context(self, position: Size, edit rereader: Rereader) -> List<u8> {
  require position <= @size
  proved require rereader.suits(@readings, @options.restart_interval)

  claim rereader.suits(@readings, @options.restart_interval)
  claim result == replay.context(@readings, position)

  // An update that repeats nothing follows the newest readings, which are usually at hand. Reading
  // those directly is quicker, and leaves the rereader where the next repeat will want it.
  from = updates.context_start(position)
  if position == @size { return @words(from, position) }

  rereader.fetch(self, from, position)
  sinks.words_of(rereader.slice(from, position))
}

// Returns the readings in a range, in 8 bytes each.
fn Stream.words(self, from: Size, to: Size) -> List<u8> {
  require from <= to <= @size

  claim result == format.words(@readings[from..to])

  var words = Words.new(to - from)
  @scan(from, to, edit words)
  words.finish()
}

fn Options.checksum(self) -> u32 { updates.options_checksum(@restart_interval, @distances) }
