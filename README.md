# floatstream
A Stet package that stores long series of slowly changing doubles, such as a monitoring program's readings. Each reading is XORed with an earlier one, and the zero bytes at both ends of the result are left out. Every block of 256 readings tries several distances back, and takes whichever is smallest, or is stored raw.

Add it with `stet add DIR metrics/floatstream`, where DIR is this folder.

```stet
import metrics/floatstream { Options, Reader, Stream }

fn main() {
  // Predict from a minute ago or a day ago, and restart every ten days.
  var stream = Stream.new(Options { distances: [1, 1440], restart_interval: 14_400 })
  stream.append(20.5)
  stream.extend([20.5, 20.75, 21.0])
  Console.print("{stream.read(1, 3)}")  // [20.5, 20.75]

  bytes = stream.to_bytes()
  Console.print("{Reader.open(bytes).read(3, 4)}")  // [21]

  var loaded = Stream.from_bytes(bytes)
  loaded.append_bits(0x7ff0_0000_0000_0002)  // A NaN that's used as a marker.
  Console.print(loaded.read_bits(4, 5)[0].hex(16))  // 7ff0000000000002
}
```
demo/main.stet is a longer example. Build it with `stet build demo/main.stet -o tmp/demo`.

| Call | What it does |
|-|-|
| `Stream.new(options)` | Makes an empty stream. The options can be left out. |
| `append(reading)`, `extend(readings)` | Add readings at the end. |
| `read(from, to)` | Returns the readings in `from..to`, or fails with `OutOfRange`. A Reader has it too. |
| `size`, `options` | How many readings there are, and how they're stored. A Reader has them too. |
| `to_bytes()` | Returns the whole stream as bytes. |
| `Reader.open(bytes)` | Reads saved bytes in place. It and its reads can fail with `Damaged`. |
| `Stream.from_bytes(bytes)` | Loads saved bytes to append more, or fails with `Damaged`. |

**NaNs.** Stet's `F64` has only one NaN. To keep each NaN's own pattern, use `append_bits`, `extend_bits` and `read_bits`, which take and return a `u64`.

**Options.** `distances` says how far back to look for a prediction, and is `[1, 2, 24, 288, 1440]` by default. `restart_interval` is 16,384 by default. A Reader works forward from the last restart point before its range, so a short interval makes its short reads faster. A Stream keeps 25 bytes about each block in memory, and goes straight to the blocks that it needs. But no prediction reaches back past a restart point, so a cycle is stored afresh after each. Make the interval several times the longest distance. The format allows up to 127 distances, and each of these numbers can be from 1 to 2^32 - 1.

**The format** is described at the top of codec/saved.stet, codec/block.stet and codec/codes.stet. It has no checksum, so a flipped bit can give wrong readings. One byte can stand for 256 readings, so check a Reader's `size` before you read from bytes that you don't trust.

## Size and speed
These times are for one core of an AMD EPYC (Zen 5) with AVX-512. The month's are from a quiet machine, and took up to half as long again on a busy one. With only AVX2, the month below takes about 1.7 times as long.

bench/month.stet is a monitoring program's month: 2,000 streams with the default options, each given a reading a minute for 30 days. Its 86 million readings take 285 MB.

| Phase | Time |
|-|-:|
| Append to each stream in turn | 320 ms |
| Save every stream | 30 ms |
| Load every stream | 55 ms |
| Read 50,000 hours and 50,000 days from live streams | 130 ms |
| The same from saved bytes | 235 ms |
| Read each stream whole, and add it to a new one | 125 ms |

Beyond its encoded bytes, a stream that's being appended to takes about 25 KB, of which 16 KB is the last day's readings. One that was loaded, or filled by one long `extend`, takes about 7 KB until it's appended to.

bench/main.stet times one stream of 10 million readings.

| Series | Bytes a reading | `append` | `extend` | A Reader's long `read`, a reading | Its `read` of 100, anywhere |
|-|-:|-:|-:|-:|-:|
| Constant | 0.01 | 1.3 ns | 0.6 ns | 0.15 ns | 1.1 µs |
| Changes one time in 20 | 0.53 | 2.4 ns | 1.2 ns | 0.35 ns | 1.4 µs |
| A counter | 2.50 | 2.7 ns | 1.7 ns | 0.4 ns | 2.7 µs |
| Drifts, at full precision | 5.64 | 2.4 ns | 1.3 ns | 0.4 ns | 2.7 µs |
| Repeats the day before, 9 times in 10 | 1.56 | 2.4 ns | 1.5 ns | 0.4 ns | 3.3 µs |
| Random bits | 8.00 | 2.3 ns | 1.4 ns | 0.5 ns | 0.9 µs |

## What's proved
- No bytes and no range can make `Reader.open` or a Reader's reads panic or loop forever, short of running out of memory.
- A read fails with `OutOfRange` exactly when its range is backwards or isn't inside the stream.
- The size that the encoder gives a block is no more than it would be raw. For each distance, it's no more than the size that's measured, or else than the quick count that ruled the distance out. That those numbers are right is only tested.
- Given which of a residual's bytes are zero, its length code trims exactly those at its two ends, and the residual is measured as that code and the bytes that it keeps.
- No index, sum or conversion in the package can go out of range, apart from counts of readings or bytes, which are checked at run time. A Stream also checks at run time that it can find and decode its own blocks, and that a squeezed block fits its buffer.

## What's only tested
- Every reading comes back bit for bit. The shuffles are tried on every pair of length codes, blocks are compared with a plain decoder, and a stream is compared with a plain list.
- The quick count never rules out a distance that would have been smallest.
- The saved bytes equal those of a plain encoder, which writes out every encoding of each block and keeps the shortest.
- A read gets every value that it depends on, whichever distances its blocks use.
- A read gives the same readings when everything before its restart point, apart from the header, has been wiped out.
- A stream that's saved, loaded and appended to has the same bytes as one that never was.
- Bytes that are cut short, or have an impossible header or block, are refused.
