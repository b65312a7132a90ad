# floatstream
This Stet package stores long series of slowly changing doubles, such as a monitoring program's readings, in little space. You append readings and read any range of them, and each one comes back bit for bit. The package turns a series into bytes and back, and your program writes the files.

Each reading is XORed with an earlier one, and the zero bytes at both ends of the result are left out. Every *block* of 256 readings tries several *distances* back, and takes whichever is smallest, or is stored raw. No prediction reaches back past a *restart point*, and the readings from one of those to the next are a *segment*.

## Keeping a series on disk
Add the package with `stet add DIR metrics/floatstream`, where DIR is this folder. Put this in src/main.stet, let it use its file with `stet needs src/main.stet --fix`, and run it with `stet run src/main.stet`.

```stet
import io
import metrics/floatstream { Options, Reader, Stream }

fn main() {
  // Predict from a minute ago or a day ago, and restart every ten days.
  var stream = Stream.new(Options { distances: [1, 1440], restart_interval: 14_400 })
  stream.append(20.5)
  stream.extend([20.5, 20.75, 21.0])
  io.save("temperature", stream.to_bytes())

  // A Reader reads a range of a save, without loading the rest.
  bytes = io.read("temperature")
  Console.print("{Reader.open(bytes).read(1, 3)}")  // [20.5, 20.75]

  // To append more, load the save, and then save it again.
  var loaded = Stream.from_bytes(bytes)
  loaded.append(21.25)
  io.save("temperature", loaded.to_bytes())
  Console.print("{loaded.read(3, 5)}")  // [21, 21.25]
}
```

Always replace a save in one step, as `io.save` does, because one that's cut short is refused whole. To put each reading on disk as it arrives, [use a log](#recording-each-reading-as-it-arrives). demo/main.stet is a longer example, which you can build with `stet build demo/main.stet -o tmp/demo`.

| Call | What it does |
|-|-|
| `Stream.new(options)` | Makes an empty stream. The options can be left out. |
| `append(reading)`, `extend(readings)` | Add readings at the end. |
| `read(from, to)` | Returns the readings in `from..to`, or fails with `OutOfRange`. A Reader has it too. |
| `size`, `options` | Say how many readings there are, and how they're stored. A Reader has them too. |
| `to_bytes()` | Returns a *save*, which is the whole stream as bytes, with checksums. |
| `Reader.open(bytes)` | Reads a save in place. It and its reads can fail with [`Damaged`](#damaged-saves). |
| `Stream.from_bytes(bytes)` | Loads a save to append more, or fails with `Damaged`. |
| `update_from(position)` | Returns an *update*, which is the readings from there to the end as bytes for a log, or fails with `OutOfRange`. |
| `Stream.recover(log)` | Returns a log's stream, how many of its bytes were used and [how it ended](#recovering-a-log), or fails with `Damaged`. |
| `add_distance(distance)` | Adds a distance to the options, or fails with `TooManyDistances`. Read [Adding a distance](#adding-a-distance) first if the stream has a log. |

**Options.** `distances` says how far back to look for a prediction, and is `[1, 2, 24, 288, 1440]` by default. `restart_interval` says how many readings a segment has, and is 16,384 by default. A cycle is stored afresh after each restart point, and a distance that's as long as the interval finds nothing, so make the interval several times the longest distance. A short interval makes short reads faster, and a very long one has some [slow cases](#slow-cases).

**Limits.** There can be up to 127 distances, and each distance and the interval can be from 1 to 2^32 - 1. Options outside those limits panic where they're made, and so does such a distance that's to be added. A stream panics if it would have more than 2^56 readings or bytes.

**NaNs.** Stet's `F64` has only one NaN. To keep each NaN's own pattern, use `append_bits`, `extend_bits` and `read_bits`, which take and return a `u64`. The other calls give you Stet's one NaN, with no warning.

## Recording each reading as it arrives
A *log* is a whole save, followed by any number of updates, end to end. You do the writing, and remember how far you've saved. This recorder, which is also demo/recorder.stet, runs in the same way as the example above. It writes an update each minute, replaces its log with a whole save each day and when it adds a distance, and starts again after a crash.

```stet
import io
import metrics/floatstream { Distance, Recovery, Stream }
import tasks

const minutes_per_day = 1440

// The first `saved` readings are on disk, in the first `used` bytes of the log.
type Recorder { folder: Path, lock: io.Lock?, stream: Stream, saved: Size, used: Size }

// A call failed, and the log is no longer as this recorder left it.
data StartAgain {}

// Starts again from what's in the folder's log, or begins one. If another recorder has the folder,
// this fails with an `io.Error` whose reason is `:busy`.
fn Recorder.start(folder: Path) -> Recorder {
  path: Path = "{folder}/log"
  io.make_folders(folder)
  lock = io.lock("{folder}/", 0s)
  if not io.exists(path) { io.save(path, Stream.new().to_bytes()) }
  bytes = io.read(path)
  Recovery { stream, used, ending } = Stream.recover(bytes)
  if ending == :untrusted { keep_copy(folder, bytes) }
  Recorder { folder, lock, saved: stream.size, stream, used }
}

// Keeps an untrusted log to investigate, unless there's a copy of these very bytes already.
fn keep_copy(folder: Path, bytes: [u8]) {
  for entry in io.list(folder) {
    path: Path = "{folder}/{entry.name}"
    is_like = entry.name.starts_with("untrusted") and entry.stat.size == bytes.size

    // The start that made it may have been killed before its name was on disk.
    if is_like and io.read(path) == bytes { return io.sync_parent(path) }
  }

  var number = 1
  while io.exists("{folder}/untrusted-{number}") { number += 1 }
  io.save_new_private("{folder}/untrusted-{number}", bytes)
}

// Each call takes the lock out, and puts it back only if it succeeds. So a failure frees the folder
// for a new start, and this recorder has to resume before it can do more.
fn Recorder.resume_and_take_lock(edit self) -> io.Lock? {
  if @lock is none { @resume() }
  @lock.take()
}

// Starts again from the log, and adds the readings that weren't written. That has to give this
// recorder's stream, or else the log has changed.
fn Recorder.resume(edit self) {
  var again = Recorder.start(@folder)
  again.stream.extend_bits(@stream.read_bits(@saved, @stream.size))
  if again.stream.to_bytes() != @stream.to_bytes() { fail StartAgain {} }
  self = again
}

// Call this each minute. The reading is on disk when it returns. If it fails, the recorder has
// still taken the reading, so don't pass it again.
fn Recorder.record(edit self, reading: F64) {
  @stream.append(reading)
  lock = @resume_and_take_lock()
  var log = io.open_appender("{@folder}/log")
  log.cut_to(@used)  // A crash may have left part of an update.
  log.add(@stream.update_from(@saved))
  log.sync()
  (@lock, @saved, @used) = (lock, @stream.size, log.size)
}

// Call this each day. If it fails, start again, since the file may or may not have been replaced.
fn Recorder.replace_log(edit self) {
  lock = @resume_and_take_lock()
  bytes = @stream.to_bytes()
  io.save("{@folder}/log", bytes)  // A crash leaves either the old log or the new one.
  (@lock, @saved, @used) = (lock, @stream.size, bytes.size)
}

// The old log can't take the stream's updates after this. If it fails, start again.
fn Recorder.add_distance(edit self, distance: Distance) {
  // Resuming has to come first, while the stream still has the log's options. The lock stays out
  // until the distance is added, so that a refusal frees the folder as any failure does.
  lock = @resume_and_take_lock()
  @stream.add_distance(distance)
  @lock = lock
  @replace_log()
}

fn main() {
  var recorder = Recorder.start("load")
  recorder.add_distance(60)  // An hourly job has been switched on.
  loop {
    recorder.record(20.5)
    if recorder.saved % minutes_per_day == 0 { recorder.replace_log() }
    _ = tasks.sleep(1m)
  }
}
```

**A `record` that fails has still taken its reading.** Don't pass that reading to the same recorder again, or it's stored twice. Once the trouble is mended, do one of these.
- Carry on with the next reading. The next call that succeeds writes any that are missing. That needs the folder to be free and the log to be as this recorder left it, and otherwise the call fails with `:busy` or `StartAgain`.
- Start a new recorder, which you can do even while you still have the old one. It has only what reached the log, and the failed reading may or may not have. So look at its `stream`, and record what's missing.

**One recorder has a folder at a time,** until it's dropped, its process ends in any way, or one of its calls fails. Starting another there fails at once with `:busy`, and changes nothing. On NFS and SMB, the lock may keep out only programs on the same machine.

**Each untrusted log gets a copy of its own,** which is on disk before the log is cut. Only its owner can read it, unless the disk ignores modes, as FAT does. It's named `untrusted-1`, `untrusted-2` and so on, with the first number that's free. No copy is added if a file whose name begins with `untrusted` has the same bytes. The recorder never replaces or removes a copy, so clear them out yourself. If the log's whole save is damaged, starting fails, leaves the log as it is and makes no copy.

## What's proved
These rules are numbered as in NOTES.md. They hold for any options and readings, and cover the vector code. The next section says where they stop.

1. **Every reading comes back bit for bit.** After any mix of appends, any range reads back from the stream, from a Reader of its save, and from a stream that's loaded from that. Adding a distance changes no reading in any of the three, and all three have the new options.
2. **Each block that this package encodes is the smallest** of raw and every distance. A tie goes to raw, and then to the first distance. So a stream's options and readings decide its saved bytes, unless it was loaded from foreign bytes.
3. **A Reader's read needs nothing before its restart point.** A range reads the same whatever is overwritten outside the header and the segments that it touches. A segment includes its checksum, and the index entries that say where it begins and ends. The save has to keep its length.
4. **Saving, loading and recovering change nothing.** A loaded stream has the same readings and options, and after the same appends it saves the same bytes as one that was never saved. So does a stream that's recovered from the cut log of rule 8, once it's given the missing readings.
5. **No bytes and no range can make a call panic or loop forever.** That covers reading, loading, recovering, making an update and adding a distance.
   - A read fails with `OutOfRange` exactly when its range is backwards or isn't inside the stream.
   - A Reader refuses just the bytes that the format rules out, and otherwise returns what they mean.
   - Loading succeeds exactly when a Reader could read the whole stream, and then the two agree on every range.
6. **Some accidents never give other readings,** in version 2.
   - If one byte of the header is damaged, the save can't be opened or loaded. If one byte of a segment's checksum or blocks is, the save can't be loaded, and each read is refused or right.
   - If a stream's own updates are lost, repeated or reordered, recovery gives the first so many of its readings. In any log at all, it takes just the updates that have the right checksums, leave no gap and match where they overlap.
7. **Saves of version 1 give back their readings,** from a Reader or a loaded stream. After any appends, that stream saves the same bytes as one that was never saved.
8. **A log that's cut gives what's wholly there.** Make a stream and save it at any point, and then add an update after each batch of readings. Wherever that log is cut after the save, recovery gives just the readings of the save and the whole updates, with the right `used` and `ending`. You can also carry on: any log that's recovered, cut to `used` and given the stream's next update is complete.
9. **An update with one damaged byte is untrusted,** and is never called cut short. Recovery stops just before it, whatever follows.
10. **An update is small.** It takes at most 24 bytes more than the smaller of 8 bytes a reading, and a whole save of just its readings. The call fails exactly when the position is outside the stream, and returns no bytes at the stream's end.
11. **Adding a distance costs at most 4 bytes.** After any appends, the save is at most that much larger than it would have been.
    - The call fails exactly when the distance is new and there are already 127. If it fails, or the distance isn't new, nothing changes.
    - Otherwise, after any appends, the stream saves the same bytes as one that had the distance from the start.

The rules that involve several calls are in proved.stet, and the rest are claims on the calls in floatstream.stet, reader.stet and logs.stet. There `readings` stands for all that a stream has been given, and takes no memory. The lemmas are in codec/proofs/, proofs/ and codec/damage.stet. Apart from the limits above, the package's calls of `panic` are proved never to be reached. A program that imports the package proves some of this again in its first `stet prove`, which takes about a minute on four cores.

## What's only tested
- **Other damage** (rules 6 and 9). It's proved that the checksums are always checked. It's only tested that they catch damage to the index or to several bytes, such as the version and the length together, and an update whose stream had other options or differed in the 256 readings before it. Which kind of `Damaged` a refusal reports, and which segment it names, are only tested too.
- **Foreign bytes** are ones that this package wouldn't have written, such as another program's or damaged ones of version 1. Loading keeps the blocks of their whole segments as they are, even if those could be smaller. So for such a stream, rules 2, 4 and 7 aren't proved of its saved bytes, until it's given a new distance. Its readings and options are still proved to come back, and rule 11 holds.
- **Updates that go on an old log after a distance is added** aren't covered by rules 4, 6, 8 and 9. That recovery refuses them is only tested.
- **Memory and speed** aren't proved. That accidental damage can't use up your memory is only tested.
- **Files** aren't covered by any proof. The recorder, and so rule 12, is only tested.
- **The format,** for the proofs, is what's written in codec/format.stet (writing a block), codec/meaning.stet (reading any bytes), codec/series.stet (a whole stream) and codec/replay.stet (a log). Those call none of the package's code, and take the CRC-32 from Stet's library. That they match the format's description in words is only tested.
- **The compiler's vector instructions** are only tested to do what the source says, and only on x86-64.

[The last section](#the-tests) says how these are tested.

## Damaged saves
If a save of version 2 is damaged by accident, you get your own readings or a refusal. Saves and logs are guarded by checksums, so about one time in four billion slips through, and deliberate forgery isn't noticed.
- `Reader.open` checks just the header and the length. A read fails with `bad_segment`, which has the restart point of the first segment that it can't trust. The other segments can still be read, but damage to where a segment begins can cost the one before it too.
- `Stream.from_bytes` refuses a save that's damaged anywhere.
- A save that has lost or gained a byte anywhere can't be opened or loaded, and no call recovers the segments that are left.

**Version 1 has no checksums.** `to_bytes` writes version 2. Saves of version 1 still open, read and load, but a flipped bit in one usually gives wrong readings with no warning. To guard one from now on, or to begin a log with it, load it and save it again.

**Heavy damage can make a save pass for version 1,** and give other readings. That takes the version becoming 1, the length being just right, and a third change, as when the header's checksum is wiped too. Even then, what's taken for a segment usually has to decode to its very end. If only the version changes, along with one other byte of the header or a cut, either `Reader.open` or each read fails. The exception is damage that makes the very bytes of a true save of version 1, as when an empty stream loses its last 4. Another program's bytes of version 1 are refused too if they can't be told from such damage, as codec/relabeled.stet describes.

**No call takes a limit on memory.** If you don't trust some bytes, open a Reader and check its `size` before you read or load them. One byte can stand for 256 readings, and loading them, or even reading one, can take a few times the memory that all of them would. A forged log can ask for as much, and its size isn't known until it has been recovered.

## Recovering a log
`Stream.recover` takes the updates in order, each wholly or not at all, and stops at the first that it can't take. Cut the log to `used` bytes before you add to it. Its `ending` is one of these.

| Ending | What it means |
|-|-|
| `complete` | Every byte was used. |
| `cut_short` | The bytes ran out partway through an update, as after a crash. |
| `untrusted` | An update is damaged or doesn't belong. So are 24 or more zeros, which a power cut can leave. |

- An update that begins earlier than the stream's end, as when a write is repeated, adds only what's new. It doesn't belong unless the readings that overlap match bit for bit.
- Nor does one that leaves a gap, or whose stream had other options or differed in the 256 readings before its position. **Streams that agree for those 256 readings aren't told apart,** so any two with the same options can begin an empty log.
- **Damage to the whole save costs the whole log.** Recovery then fails as loading does, and no call gets at the sound segments or the updates. It refuses a save of version 1 as `unknown_version(1)`.
- `Stream.from_bytes` and `Reader.open` refuse a log that has any updates.

## Adding a distance
If a series takes on a cycle, as when an hourly job is switched on, call `stream.add_distance(60)`. The stream can be new, loaded or recovered. The distance goes at the end of its list, and no call removes one. The restart interval stays the same. The call encodes every reading again, so its time grows with the stream, and the save shrinks if the cycle has been there for a while. Rule 11 says what it can cost, and when it fails or changes nothing.

**If the stream has a log, replace that with a whole save before you write another update,** as `Recorder.add_distance` does. An update belongs only in a log that has the same options. Nothing fails when you add one to the old log, but recovery stops there as `untrusted`, and you lose the readings from then on. Nor can the new log take an update that was made before the call. Only a whole save records the distance, so after a crash that came before one, add it again.

## The formats
A save is described at the top of codec/save_layout.stet, codec/checksums.stet, codec/block.stet and codec/codes.stet. It has a 4-byte CRC-32 for its header and for each segment.

An update has a header of 24 bytes and then a body. Numbers have their lowest byte first.

| Bytes | What they hold |
|-|-|
| 8 | The position of its first reading. |
| 8 | 2n if the body is raw, or 2n + 1 if it's a whole save, where n is the body's size. |
| 4 | The CRC-32 of the stream's restart interval and distances, in 4 bytes each, followed by the 16 bytes above. |
| 4 | The CRC-32 of those same bytes, followed by the 256 readings before the position (or all, if there are fewer) in 8 bytes each, and then the body. |
| n | The body: the readings raw, in 8 bytes each, or a whole save of just them with the same options, if that's smaller. |

## Size and speed
These times are for one core of an AMD EPYC (Zen 5) with AVX-512. The month's are from a quiet machine, and took up to half as long again on a busy one. With only AVX2, the month takes about 1.8 times as long.

bench/month.stet is a monitoring program's month: 2,000 streams with the default options, each given a reading a minute for 30 days. Its 86 million readings take 285 MB.

| Phase | Time |
|-|-:|
| Append to each stream in turn | 320 ms |
| Save every stream | 36 ms |
| Load every stream | 65 ms |
| Read 50,000 hours and 50,000 days from live streams | 130 ms |
| The same from saved bytes | 415 ms |
| Read each stream whole, and add it to a new one | 125 ms |

bench/main.stet times one stream of 10 million readings. Adding a distance to one takes 0.5 to 1.9 ns a reading, so a month of minutes takes under 0.1 ms.

| Series | Bytes a reading | `append` | `extend` | A Reader's long `read`, a reading | Its `read` of 100, anywhere |
|-|-:|-:|-:|-:|-:|
| Constant | 0.01 | 1.3 ns | 0.6 ns | 0.15 ns | 1.0 µs |
| Changes one time in 20 | 0.53 | 2.4 ns | 1.2 ns | 0.35 ns | 1.3 µs |
| A counter | 2.50 | 2.7 ns | 1.7 ns | 0.4 ns | 3.1 µs |
| Drifts, at full precision | 5.64 | 2.4 ns | 1.3 ns | 0.5 ns | 5.4 µs |
| Repeats the day before, 9 times in 10 | 1.56 | 2.4 ns | 1.5 ns | 0.4 ns | 3.1 µs |
| Random bits | 8.00 | 2.3 ns | 1.4 ns | 0.4 ns | 5.3 µs |

A Reader checks a range of more than 2^20 readings before it makes room for them, so that a damaged size can't use up your memory. That adds up to 0.5 ns a reading.

bench/log.stet times updates and recovery, on readings that repeat the day before 9 times in 10. These times are from a slower machine, an Intel Xeon on which the month above takes about 2.4 times as long.

| The log | An update takes | Making one | Recovering the log |
|-|-:|-:|-:|
| A month's save, and a day of updates by the minute | 32 bytes | 0.4 µs | 0.7 ms |
| The same by the hour | 504 bytes | 2.5 µs | 0.1 ms |
| A save of 10 million readings, and 100,000 updates of one | 32 bytes | 0.4 µs | 55 ms |
| An empty save, and one update of all those readings | 16 MB | 85 ms | 45 ms |

An update of the newest 256 readings or fewer is as quick however long the stream is. A batch of updates that's repeated in order is recovered about as quickly with any restart interval. With the longest, bench/repeats.stet recovers a month of seconds and a day's updates twice over in under 0.1 s.

### Memory
- A stream keeps 25 bytes about each block, so that a read can go straight to the blocks that it needs.
- While it's appended to, it keeps at least 8 bytes a reading as far back as its longest distance, or its restart interval if that's less. With the default options it takes about 25 KB beyond its encoded bytes, of which 16 KB is the last day's readings. One that was loaded, given a distance or filled by one long `extend` takes about 7 KB until it's appended to.
- With a restart interval over 65,536, it may take 4 KB more once it has grown that long, to keep its updates quick.
- `add_distance` holds the old blocks and the new until it returns.
- A repeated write can make recovery take more memory than the log would without it. Recovery keeps its place in the earlier readings, which takes 8 bytes a reading as far back as the blocks are predicted from, or up to four times that.

### Slow cases
A very long restart interval slows these down. All but the first may have to follow the predictions back to a restart point.
- **A Reader's short read** works forward from its restart point, and checks the whole of each segment that it touches, at 30 to 55 GB a second. One from a segment of 80 MB takes over 2 ms.
- **A Stream's short read** took 1.7 ms, in 10 million readings that were predicted from 24 back.
- **An update of more than the newest 256 readings** took 6 ms in 10 million, with an interval over 65,536.
- **The first few hundred updates after loading** are as slow, if the save ends at or just after a restart point. After a segment of 100 million readings, they took several seconds in all to make, and as long to recover.
- **Repeated updates that keep going further back** are slow to recover. In a million readings, 5,000 of them in a random order took up to 1 s.

A restart interval of just a few readings is slow too. Saving and loading take about 10 ns for each segment's checksum, and with an interval of 1, adding a distance took 300 ns a reading. Each distance also takes some time to try on every block, so with 127, adding one took 5 ns a reading.

## The tests
`stet test --scripts` runs all of these but the last. Each script, and each file in tests/, begins by saying what it tries.
- The trials in check/ compare the package with a slow encoder and decoder, which were written from the formats' descriptions. They use random options, readings and calls, and then damage or forge the saves and logs. test/trials.sh runs 3,000 of each kind on the real vector instructions, with AVX-512 if the machine has it, and without. For more, build check/main.stet, and pass it a first seed and a count.
- The tests in tests/ flip every bit of a save and of a log, cut them at every length, and make saves pass for version 1. Some run under a limit on memory.
- demo/recorder.tests crashes the recorder and fails its disk in a simulation, and has several share a folder. test/recorder.sh runs it on real files, in several processes.
- The other scripts in test/ check the benchmarks' answers. They also fail if updates slow down as their stream grows, or if a long restart interval makes repeated ones much slower to recover.
- slow/importer.sh adds the package to a new program, and proves and runs the examples above. Run it by hand after you change a proof.
