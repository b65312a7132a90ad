part of replay

pub proof fn has_saved_size(stream: Series, bytes: [u8]) {
  require meaning.parse(bytes) is some(parts) and parts.is_guarded() and stream.is_saved_as(parts)
  claim bytes.size == saved_size(stream)
}

// A whole save is a log by itself.
pub proof fn begins_log(save: [u8]) {
  require meaning.parse(save) is some(parts)
    and parts.is_guarded()
    and parts.can_read(0, parts.size)
  claim front(save) == save and first_save(save) == meaning.parse(save)
}

// Unless an update is cut short, what follows it makes no difference.
proof fn step_ignores_the_rest(stream: Series, bytes: [u8], longer: [u8]) {
  require bytes.is_prefix_of(longer), step(stream, bytes) is not :refused(:cut_short)
  claim step(stream, longer) == step(stream, bytes)
}

proof fn rest_goes_on(stream: Series, log: [u8], longer: [u8], used: Int) {
  require log.is_prefix_of(longer), 0 <= used <= log.size
  decreases log.size - used

  spec so_far = rest(stream, log, used)
  claim rest(stream, longer, used)
    == if so_far.ending == :untrusted { so_far } else { rest(so_far.stream, longer, so_far.used) }

  if used < log.size and step(stream, log[used..]) is not :refused(:cut_short) {
    step_ignores_the_rest(stream, log[used..], longer[used..])
    if step(stream, log[used..]) is :taken(readings, size) {
      rest_goes_on(Series { ..stream, readings }, log, longer, used + size)
    }
  }
}

// Recovery of a longer log carries on from where a shorter one's ended, unless that was untrusted.
pub proof fn goes_on(log: [u8], longer: [u8]) {
  require log.is_prefix_of(longer), recovered(log) is not none
  claim begins_exactly(longer) == begins_exactly(log)
  claim recovered(log) is some(so_far)
    and recovered(longer)
      == if so_far.ending == :untrusted { so_far } else { rest(so_far.stream, longer, so_far.used) }

  if first_save(log) is some(parts) {
    prove front(longer) == front(log)
    rest_goes_on(series.of(parts), log, longer, front(log).size)
  }
}

// Whether two streams have the same options, and the same readings as far as both go.
pub spec fn agree(one: Series, other: Series) -> Bool {
  one.distances == other.distances
    and one.interval == other.interval
    and (one.readings.is_prefix_of(other.readings) or other.readings.is_prefix_of(one.readings))
}

// A stream's own update is taken, unless it leaves a gap.
pub proof fn takes_update(stream: Series, maker: Series, position: Int, bytes: [u8]) {
  require agree(stream, maker), is_update(bytes, maker, position)

  spec longer = if maker.readings.size > stream.readings.size { maker } else { stream }
  claim step(stream, bytes)
    == if position > stream.readings.size {
      :refused(:untrusted)
    } else {
      :taken(longer.readings, bytes.size)
    }
}

// Any part of it is cut short.
pub proof fn cuts_update(stream: Series, maker: Series, position: Int, bytes: [u8], cut: Int) {
  require agree(stream, maker), is_update(bytes, maker, position)
  require position <= stream.readings.size, 0 <= cut < bytes.size
  claim step(stream, bytes[..cut]) == :refused(:cut_short)
}

// What's recovered once the first `cut` bytes of a stream's own update are added to a complete log.
pub proof fn adds_update(log: [u8], maker: Series, position: Int, bytes: [u8], cut: Int) {
  require recovered(log) is some(before)
    and before.ending == :complete
    and agree(before.stream, maker)
    and position <= before.stream.readings.size <= maker.readings.size
  require is_update(bytes, maker, position), 0 <= cut <= bytes.size

  spec longer = log + bytes[..cut]
  claim begins_exactly(longer) == begins_exactly(log)
  claim recovered(log) is some(before)
    and recovered(longer)
      == if cut == bytes.size {
        Outcome { stream: maker, used: longer.size, ending: :complete }
      } else {
        Outcome { ..before, ending: if cut == 0 { :complete } else { :cut_short } }
      }

  goes_on(log, log + bytes[..cut])
  if recovered(log) is some(so_far) {
    if cut == bytes.size {
      takes_update(so_far.stream, maker, position, bytes)
    } else {
      cuts_update(so_far.stream, maker, position, bytes, cut)
    }
  }
}

proof fn rest_keeps_used(stream: Series, log: [u8], used: Int) {
  require 0 <= used <= log.size
  decreases log.size - used

  spec whole = rest(stream, log, used)
  claim rest(stream, log[..whole.used], used) == Outcome { ..whole, ending: :complete }

  end = rest(stream, log, used).used
  if used < log.size and step(stream, log[used..]) is :taken(readings, size) {
    rest_keeps_used(Series { ..stream, readings }, log, used + size)
    step_ignores_the_rest(stream, log[..end][used..], log[used..])
  }
}

// The bytes that were used are a complete log of the same stream.
pub proof fn keeps_used(log: [u8]) {
  require recovered(log) is not none
  claim recovered(log) is some(whole)
    and recovered(log[..whole.used]) == Outcome { ..whole, ending: :complete }

  if first_save(log) is some(parts) and recovered(log) is some(found) {
    shorter = log[..found.used]
    prove front(shorter) == front(log)
    rest_keeps_used(series.of(parts), log, front(log).size)
  }
}

// Any change to one byte of a stream's own update is untrusted.
pub proof fn shows_damage(
  stream: Series,
  maker: Series,
  position: Int,
  bytes: [u8],
  at: Int,
  byte: u8,
) {
  require agree(stream, maker), is_update(bytes, maker, position)
  require 0 <= at < bytes.size, byte != bytes[at]
  claim step(stream, bytes.with_item_at(at, byte)) == :refused(:untrusted)

  // A CRC-32 shows any change to one byte.
  if at < 16 {
    options = options_checksum(stream.interval, stream.distances)
    crc.crc32_shows_change(options, bytes[..16], at, byte)
  } else {
    loads_same(bytes, 0, bytes.with_item_at(at, byte), 0)
    if at >= 24 {
      start = crc.crc32_of(bytes.load_le32(16), context(maker.readings, position))
      crc.crc32_shows_change(start, bytes[24..], at - 24, byte)
    }
  }
}
