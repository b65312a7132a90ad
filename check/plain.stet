// A slow encoder and decoder, written from the format's description. They call none of the
// package's code.

pub fn stream(values: [u64], distances: [Int], restart_interval: Int) -> List<u8> {
  var index = List<u8>(), blocks = List<u8>()
  for segment in values.chunks(restart_interval) {
    index.put_le64(u64(blocks.size))
    for start in 0..segment.size by 256 {
      blocks.append(block(segment[..min(start + 256, segment.size)], start, distances))
    }
  }

  var header: List<u8> = ['T', 'F', 'S', 1]
  header.put_le64(u64(values.size))
  header.put_le64(u64(blocks.size))
  header.put_le32(u32(restart_interval))
  header.push(u8(distances.size))
  for distance in distances { header.put_le32(u32(distance)) }
  header + index + blocks
}

// Writes out every encoding of the block `segment[start..]`, and returns the first of the shortest.
pub fn block(segment: [u64], start: Int, distances: [Int]) -> List<u8> {
  var best: List<u8> = [255]
  for value in segment[start..] { best.put_le64(value) }

  for n, distance in distances {
    tried = predicted_block(segment, start, distance, n)
    if tried.size < best.size { best = tried }
  }

  best
}

fn predicted_block(segment: [u64], start: Int, distance: Int, n: Int) -> List<u8> {
  var bitmap = List.filled((segment.size - start).ceil_div(8), u8(0))
  var codes = List<u8>(), payload = List<u8>()
  for at in start..segment.size {
    prediction = if at >= distance { segment[at - distance] } else { 0 }
    if segment[at] == prediction { continue }

    bytes = (segment[at] ^ prediction).le_bytes()
    var from = 0, to = 8
    while bytes[from] == 0 { from += 1 }
    while bytes[to - 1] == 0 { to -= 1 }
    bitmap[(at - start) / 8] |= u8(1) << ((at - start) % 8)
    codes.push(u8(8 * from + to - from))
    payload.extend(bytes[from..to])
  }

  if codes.is_empty() { return [u8(2 * n)] }
  tag: List<u8> = [u8(2 * n + 1)]
  tag + bitmap + codes + payload
}

// Returns `history` followed by the `count` values of the block that begins `input`, and the
// block's size. It returns none if the bytes can't be a block.
pub fn decoded(input: [u8], count: Int, distances: [Int], history: [u64]) -> (List<u64>, Size)? {
  var values = copy history
  tag = try input.first()
  if tag == 255 {
    for i in 0..count { values.push(try input.le64(1 + 8 * i)) }
    return (values, 1 + 8 * count)
  }

  distance = try distances.get(tag / 2)
  bitmap = try input.slice(1, if tag % 2 == 0 { 1 } else { 1 + count.ceil_div(8) })
  var residuals = List.filled(count, u64(0)), code_at = 1 + bitmap.size
  var at = code_at + bitmap.sum(bits => Int(bits.count_ones()))
  for i in 0..8 * bitmap.size {
    if (bitmap[i / 8] >> (i % 8)) & 1 == 0 { continue }
    code = Int(try input.get(code_at))
    code_at += 1
    from = (code - 1) / 8
    to = from + (code - 1) % 8 + 1
    if i >= count or code == 0 or to > 8 { return none }
    for place in from..to {
      residuals[i] |= u64(try input.get(at)) << (8 * place)
      at += 1
    }
  }

  for residual in residuals {
    values.push(residual ^ (values.get(values.size - distance) else 0))
  }

  (values, at)
}

data Parts { size: Int, interval: Int, distances: List<Int>, index: List<u64>, blocks: [u8] }

// The header has to be sound.
fn split(bytes: [u8]) -> Parts {
  size = Int(bytes.load_le64(4))
  interval = Int(bytes.load_le32(20))
  distances = List.filled_by(bytes[24], n => Int(bytes.load_le32(25 + 4 * n)))
  index_at = 25 + 4 * distances.size
  index = List.filled_by(size.ceil_div(interval), n => bytes.load_le64(index_at + 8 * n))
  Parts { size, interval, distances, index, blocks: bytes[index_at + 8 * index.size..] }
}

// Returns where each block of a sound stream begins.
pub fn block_starts(bytes: [u8]) -> List<Int> {
  Parts { size, interval, distances, blocks, .. } = split(bytes)
  var starts = List<Int>(), at = bytes.size - blocks.size, done = 0
  while done < size {
    count = min(256, min(interval - done % interval, size - done))
    (_, used) = decoded(bytes[at..], count, distances, []) else panic("the stream is sound")
    starts.push(at)
    at += used
    done += count
  }

  starts
}

// Returns the values in `from..to` of a saved stream, or none if a block on the way there is
// damaged.
pub fn read(bytes: [u8], from: Int, to: Int) -> List<u64>? {
  Parts { size, interval, distances, index, blocks } = split(bytes)
  var values = List<u64>()
  while from + values.size < to {
    n = (from + values.size) / interval
    end = index.get(n + 1) else u64(blocks.size)
    input = try blocks.slice(try Int.of(index[n]), try Int.of(end))
    count = min(interval, size - n * interval)
    wanted = min(count, to - n * interval)
    found = try decoded_segment(input, count, wanted, distances)
    values.extend(found[max(from - n * interval, 0)..wanted])
  }

  values
}

// Decodes a segment of `count` values until it has those that are wanted.
fn decoded_segment(input: [u8], count: Int, wanted: Int, distances: [Int]) -> List<u64>? {
  var values = List<u64>(), at = 0
  while values.size < wanted {
    (longer, used) = try decoded(input[at..], min(256, count - values.size), distances, values)
    values = longer
    at += used
  }

  if values.size == count and at != input.size { none } else { values }
}
