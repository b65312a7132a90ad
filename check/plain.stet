// A slow encoder and decoder, written from the format's description. They call none of the
// package's code.

import crc

pub type Version = unchecked | checked

pub fn stream(values: [u64], distances: [Int], restart_interval: Int) -> List<u8> {
  Version.checked.rewrite(old_stream(values, distances, restart_interval))
}

// Returns the stream in version 1 of the format.
pub fn old_stream(values: [u64], distances: [Int], restart_interval: Int) -> List<u8> {
  var index = List<u8>(), blocks = List<u8>()
  for segment in values.chunks(restart_interval) {
    index.put_le64(u64(blocks.size))
    for start in 0..segment.size by 256 {
      blocks.append(block(segment[..min(start + 256, segment.size)], start, distances))
    }
  }

  var header: List<u8> = ['T', 'F', 'S', 1]
  header.put_le64(u64(values.size))
  header.put_le64(u64(blocks.size))
  header.put_le32(u32(restart_interval))
  header.push(u8(distances.size))
  for distance in distances { header.put_le32(u32(distance)) }
  header + index + blocks
}

// Rewrites bytes of version 1 in this version. If they're damaged, the checksums are those of the
// damaged bytes, as a forger's would be. So the damage gets past them, and on to the decoder.
pub fn Version.rewrite(self, old_bytes: [u8]) -> List<u8> {
  // Bytes that end before the number of distances have no place for a checksum.
  if self == :unchecked or old_bytes.size < 25 { return old_bytes }

  var header = copy old_bytes.first_items(25 + 4 * Int(old_bytes[24]))
  if header[3] == 1 { header[3] = 2 }
  var bytes = copy header
  bytes.put_le32(crc.crc32(0, header))

  rest = old_bytes[header.size..]
  parts = split(old_bytes) else return bytes + rest
  bytes.extend(rest[..8 * parts.index.size])
  for n in 0..parts.index.size {
    bytes.put_le32(checksum(header, n, parts.segment(n) else []))
  }

  bytes + parts.blocks
}

fn checksum(header: [u8], n: Int, blocks: [u8]) -> u32 {
  crc.crc32(0, concat([header, u64(n).le_bytes(), blocks]))
}

// Writes out every encoding of the block `segment[start..]`, and returns the first of the shortest.
pub fn block(segment: [u64], start: Int, distances: [Int]) -> List<u8> {
  var best: List<u8> = [255]
  for value in segment[start..] { best.put_le64(value) }

  for n, distance in distances {
    tried = predicted_block(segment, start, distance, n)
    if tried.size < best.size { best = tried }
  }

  best
}

fn predicted_block(segment: [u64], start: Int, distance: Int, n: Int) -> List<u8> {
  var bitmap = List.filled((segment.size - start).ceil_div(8), u8(0))
  var codes = List<u8>(), payload = List<u8>()
  for at in start..segment.size {
    prediction = if at >= distance { segment[at - distance] } else { 0 }
    if segment[at] == prediction { continue }

    bytes = (segment[at] ^ prediction).le_bytes()
    var from = 0, to = 8
    while bytes[from] == 0 { from += 1 }
    while bytes[to - 1] == 0 { to -= 1 }
    bitmap[(at - start) / 8] |= u8(1) << ((at - start) % 8)
    codes.push(u8(8 * from + to - from))
    payload.extend(bytes[from..to])
  }

  if codes.is_empty() { return [u8(2 * n)] }
  tag: List<u8> = [u8(2 * n + 1)]
  tag + bitmap + codes + payload
}

// Returns `history` followed by the `count` values of the block that begins `input`, and the
// block's size. It returns none if the bytes can't be a block.
pub fn decoded(input: [u8], count: Int, distances: [Int], history: [u64]) -> (List<u64>, Size)? {
  var values = copy history
  tag = try input.first()
  if tag == 255 {
    for i in 0..count { values.push(try input.le64(1 + 8 * i)) }
    return (values, 1 + 8 * count)
  }

  distance = try distances.get(tag / 2)
  bitmap = try input.slice(1, if tag % 2 == 0 { 1 } else { 1 + count.ceil_div(8) })
  var residuals = List.filled(count, u64(0)), code_at = 1 + bitmap.size
  var at = code_at + bitmap.sum(bits => Int(bits.count_ones()))
  for i in 0..8 * bitmap.size {
    if (bitmap[i / 8] >> (i % 8)) & 1 == 0 { continue }
    code = Int(try input.get(code_at))
    code_at += 1
    from = (code - 1) / 8
    to = from + (code - 1) % 8 + 1
    if i >= count or code == 0 or to > 8 { return none }
    for place in from..to {
      residuals[i] |= u64(try input.get(at)) << (8 * place)
      at += 1
    }
  }

  for residual in residuals {
    values.push(residual ^ (values.get(values.size - distance) else 0))
  }

  (values, at)
}

// `header` leaves out its own checksum. In version 1, `checksums` is empty.
data Parts {
  header: [u8],
  size: Int,
  interval: Int,
  distances: List<Int>,
  index: List<u64>,
  checksums: List<u32>,
  blocks: [u8],
}

// Returns none if the header doesn't say where the parts are. It doesn't check the header
// otherwise.
fn split(bytes: [u8]) -> Parts? {
  header = try bytes.slice(0, 25 + 4 * Int(try bytes.get(24)))
  size = try Size.of(header.load_le64(4))
  interval = Int(header.load_le32(20))
  if interval == 0 { return none }

  is_checked = header[3] == 2
  count = size.ceil_div(interval)
  index_at = header.size + if is_checked { 4 } else { 0 }
  index = try bytes.slice(index_at, index_at + 8 * count)
  checksums_at = index_at + index.size
  checksums = try bytes.slice(checksums_at, checksums_at + if is_checked { 4 * count } else { 0 })
  Parts {
    header,
    size,
    interval,
    distances: header[25..].chunks(4).map(distance => Int(distance.load_le32(0))),
    index: index.chunks(8).map(entry => entry.load_le64(0)),
    checksums: checksums.chunks(4).map(entry => entry.load_le32(0)),
    blocks: bytes[checksums_at + checksums.size..],
  }
}

fn Parts.segment(self, n: Int) -> [u8]? {
  end = @index.get(n + 1) else u64(@blocks.size)
  @blocks.slice(try Int.of(@index[n]), try Int.of(end))
}

// Returns where each block of a sound stream begins.
pub fn block_starts(bytes: [u8]) -> List<Int> {
  Parts { size, interval, distances, blocks, .. } = split(bytes) else panic("the stream is sound")
  var starts = List<Int>(), at = bytes.size - blocks.size, done = 0
  while done < size {
    count = min(256, min(interval - done % interval, size - done))
    (_, used) = decoded(bytes[at..], count, distances, []) else panic("the stream is sound")
    starts.push(at)
    at += used
    done += count
  }

  starts
}

// Returns the values in `from..to` of a saved stream, or none if one of their segments has the
// wrong checksum, or a block on the way there is damaged. In version 1, a segment that begins too
// late has to be sound to its end. The header has to be sound.
pub fn read(bytes: [u8], from: Int, to: Int) -> List<u64>? {
  parts = split(bytes) else panic("the header is sound")
  Parts { size, interval, distances, .. } = parts
  var values = List<u64>()
  while from + values.size < to {
    n = (from + values.size) / interval
    input = try parts.segment(n)
    if parts.checksums.get(n) is some(stored) and stored != checksum(parts.header, n, input) {
      return none
    }

    count = min(interval, size - n * interval)
    wanted = min(count, to - n * interval)
    is_late = parts.checksums.is_empty() and parts.index[n] > 9 * n * interval
    found = try decoded_segment(input, count, if is_late { count } else { wanted }, distances)
    values.extend(found[max(from - n * interval, 0)..wanted])
  }

  values
}

// Decodes a segment of `count` values until it has those that are wanted.
fn decoded_segment(input: [u8], count: Int, wanted: Int, distances: [Int]) -> List<u64>? {
  var values = List<u64>(), at = 0
  while values.size < wanted {
    (longer, used) = try decoded(input[at..], min(256, count - values.size), distances, values)
    values = longer
    at += used
  }

  if values.size == count and at != input.size { none } else { values }
}
