// One random trial of updates and recovery against the plain ones. Its seed chooses the options,
// the readings, where each update begins and ends, and what befalls the log.

import floatstream { Options, Stream }
import random { Rng }
import ./plain { Version }
import ./plain_log { Recorded }
import ./samples
import ./trial { check }

// Tries a log of up to `max_size` readings, and then that many copies of it after accidents.
pub fn run(seed: u64, max_size: Size, copies: Size) {
  var rng = random.new(seed)
  options = trial.any_options(edit rng)
  size = rng.between(0, max_size / (1 + options.distances.size / 16))
  values = samples.mixed(size, options.distances, edit rng)

  var stream = Stream.new(options)
  trial.add_in_pieces(values[..rng.between(0, size) / rng.between(1, 3)], edit stream, edit rng)
  front = Front { bytes: stream.to_bytes(), recorded: recorded(values[..stream.size], options) }
  updates = record(values, front, edit stream, edit rng)
  whole = joined(updates)
  check(front.recover(whole).to_bytes() == stream.to_bytes(), "saving what was recovered")

  for _ in 0..copies {
    recovered = front.recover(after_accident(updates, edit rng))
    found = recovered.read_bits(0, recovered.size)
    check(found == values.first_items(found.size), "the readings after an accident")
    _ = front.recover(concat([forged(front.recorded, edit rng), whole]))
  }
}

fn recorded(values: [u64], options: Options) -> Recorded {
  distances = options.distances.map(distance => Int(distance))
  Recorded { values, distances, restart_interval: options.restart_interval }
}

// A log's whole save, and what it holds.
data Front { bytes: List<u8>, recorded: Recorded }

// Recovers a log that has these bytes after its save, which has to go just as it does the plain
// way.
fn Front.recover(self, updates: [u8]) -> Stream {
  var expected = copy @recorded
  (used, ending) = expected.recover(updates)
  recovery = Stream.recover(@bytes + updates)
  check(recovery.used == @bytes.size + used and recovery.ending.name == ending.name, "the ending")
  check(recovery.stream.read_bits(0, recovery.stream.size) == expected.values, "what's recovered")
  take recovery.stream
}

// Appends the rest of the values, and returns the updates. Some repeat earlier readings, and now
// and then the recorder starts again from its log.
fn record(values: [u64], front: Front, edit stream: Stream, edit rng: Rng) -> List<List<u8>> {
  var updates = List<List<u8>>()
  while stream.size < values.size {
    longest = [1, 12, 300, values.size][rng.below(4)]
    position = max(stream.size - if rng.below(4) == 0 { rng.between(0, longest) } else { 0 }, 0)
    so_far = values.first_items(stream.size + rng.between(1, longest))
    trial.add_in_pieces(so_far, edit stream, edit rng)

    update = stream.update_from(position)
    check(update == recorded(so_far, stream.options).update_from(position), "an update's bytes")
    updates.push(update)
    if rng.below(8) == 0 { stream = front.recover(joined(updates)) }
  }

  updates
}

fn joined(updates: [List<u8>]) -> List<u8> { updates.join([]) }

// Loses, repeats or swaps whole updates, or cuts, changes, wipes or removes some of their bytes, or
// repeats a batch of them.
fn after_accident(sound: [List<u8>], edit rng: Rng) -> List<u8> {
  if sound.is_empty() { return List.filled(rng.below(50), u8(0)) }

  var updates = copy sound
  (one, other) = (rng.below(sound.size), rng.below(sound.size))
  at = rng.below([24, sound[one].size][rng.below(2)])
  end = rng.between(at + 1, sound[one].size)
  match rng.below(8) {
    0 => _ = updates.remove(one)
    1 => updates.insert(one, sound[other])
    2 => updates.swap(one, other)
    3 => return joined(sound[..one]) + sound[one][..at]
    4 => updates[one][at] ^= u8(rng.between(1, 255))
    5 => updates[one][at..end].fill([u8(0), 255][rng.below(2)])
    6 => updates[one].remove_range(at, end)
    else => return joined(sound[..max(one, other) + 1]) + joined(sound[min(one, other)..])
  }

  joined(updates)
}

// Returns an update whose checksums all match, but whose blocks are damaged.
fn forged(recorded: Recorded, edit rng: Rng) -> List<u8> {
  Recorded { values, distances, restart_interval } = recorded
  position = max(values.size - rng.below(3) * rng.below(200), 0)
  newest = values[position..] + samples.series(:steps, rng.between(1, 600), 1, u64(position))
  sound = plain.old_stream(newest, distances, restart_interval)
  header_size = 25 + 4 * distances.size
  body = sound[..header_size] + trial.damaged(sound, edit rng)[header_size..]
  recorded.sealed(position, rng.below(8) == 0, Version.checked.rewrite(body))
}
