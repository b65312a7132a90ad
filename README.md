# floatstream
A Stet package that stores long series of slowly changing doubles, such as a monitoring program's readings. Each reading is XORed with an earlier one, and the zero bytes at both ends of the result are left out. Every block of 256 readings tries several distances back, and takes whichever is smallest, or is stored raw.

Add it with `stet add DIR metrics/floatstream`, where DIR is this folder.

```stet
import metrics/floatstream { Options, Reader, Stream }

fn main() {
  // Predict from a minute ago or a day ago, and restart every ten days.
  var stream = Stream.new(Options { distances: [1, 1440], restart_interval: 14_400 })
  stream.append(20.5)
  stream.extend([20.5, 20.75, 21.0])
  Console.print("{stream.read(1, 3)}")  // [20.5, 20.75]

  bytes = stream.to_bytes()
  Console.print("{Reader.open(bytes).read(3, 4)}")  // [21]

  var loaded = Stream.from_bytes(bytes)
  loaded.append_bits(0x7ff0_0000_0000_0002)  // A NaN that's used as a marker.
  Console.print(loaded.read_bits(4, 5)[0].hex(16))  // 7ff0000000000002
}
```
demo/main.stet is a longer example. Build it with `stet build demo/main.stet -o tmp/demo`.

| Call | What it does |
|-|-|
| `Stream.new(options)` | Makes an empty stream. The options can be left out. |
| `append(reading)`, `extend(readings)` | Add readings at the end. |
| `read(from, to)` | Returns the readings in `from..to`, or fails with `OutOfRange`. A Reader has it too. |
| `size`, `options` | How many readings there are, and how they're stored. A Reader has them too. |
| `to_bytes()` | Returns the whole stream as bytes. |
| `Reader.open(bytes)` | Reads saved bytes in place. It and its reads can fail with `Damaged`. |
| `Stream.from_bytes(bytes)` | Loads saved bytes to append more, or fails with `Damaged`. |

**NaNs.** Stet's `F64` has only one NaN. To keep each NaN's own pattern, use `append_bits`, `extend_bits` and `read_bits`, which take and return a `u64`.

**Options.** `distances` says how far back to look for a prediction, and is `[1, 2, 24, 288, 1440]` by default. `restart_interval` is 16,384 by default. A read decodes from the last restart point before its range, so a short interval makes short reads faster. But no prediction reaches back past a restart point, so a cycle is stored afresh after each. Make the interval several times the longest distance. The format allows up to 127 distances, and each of these numbers can be from 1 to 2^32 - 1.

**The format** is described at the top of codec/saved.stet, codec/block.stet and codec/codes.stet. It has no checksum, so a flipped bit can give wrong readings. One byte can stand for 256 readings, so check a Reader's `size` before you read from bytes that you don't trust.

## Size and speed
These are from bench/main.stet, with 10 million readings and the default options, on one core of a 2.1 GHz Xeon with AVX2. Times vary by a third or so between runs.

| Series | Bytes a reading | `append` | `extend` | Long `read`, a reading | `read` of 100, anywhere |
|-|-:|-:|-:|-:|-:|
| Constant | 0.01 | 2 ns | 2 ns | 1.0 ns | 6 µs |
| Changes one time in 20 | 0.53 | 5 ns | 4 ns | 1.6 ns | 12 µs |
| A counter | 2.50 | 4 ns | 4 ns | 1.8 ns | 14 µs |
| Drifts, at full precision | 5.64 | 7 ns | 5 ns | 1.9 ns | 15 µs |
| Repeats the day before, 9 times in 10 | 1.56 | 5 ns | 4 ns | 1.2 ns | 8 µs |
| Random bits | 8.00 | 5 ns | 7 ns | 1.4 ns | 9 µs |

## What's proved
- No bytes and no range can make `Reader.open` or a Reader's reads panic or loop forever, short of running out of memory.
- A read fails with `OutOfRange` exactly when its range is backwards or isn't inside the stream.
- A block takes no more bytes than it would raw, and no more than the size that's measured for each of the distances. That those measurements are right is only tested.
- Given which of a residual's bytes are zero, its length code trims exactly those at its two ends.
- No index, sum or conversion in the package can go out of range, apart from counts of readings or bytes, which are checked at run time. A Stream also checks at run time that its own blocks and index can be decoded.

## What's only tested
- Every reading comes back bit for bit. The shuffles are tried on every pair of length codes, and a stream is compared with a plain list.
- The saved bytes equal those of a plain encoder, which writes out every encoding of each block and keeps the shortest.
- A read gives the same readings when everything before its restart point, apart from the header, has been wiped out.
- A stream that's saved, loaded and appended to has the same bytes as one that never was.
- Bytes that are cut short, or have an impossible header or block, are refused.
