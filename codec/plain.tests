// A slow encoder, written from the format's description. It calls none of the package's code.

pub fn stream(values: [u64], distances: [Int], restart_interval: Int) -> List<u8> {
  var index = List<u8>(), blocks = List<u8>()
  for segment in values.chunks(restart_interval) {
    index.put_le64(u64(blocks.size))
    for start in 0..segment.size by 256 {
      blocks.append(block(segment[..min(start + 256, segment.size)], start, distances))
    }
  }

  var header: List<u8> = ['T', 'F', 'S', 1]
  header.put_le64(u64(values.size))
  header.put_le64(u64(blocks.size))
  header.put_le32(u32(restart_interval))
  header.push(u8(distances.size))
  for distance in distances { header.put_le32(u32(distance)) }
  header + index + blocks
}

// Writes out every encoding of the block `segment[start..]`, and returns the first of the shortest.
pub fn block(segment: [u64], start: Int, distances: [Int]) -> List<u8> {
  var best: List<u8> = [255]
  for value in segment[start..] { best.put_le64(value) }

  for n, distance in distances {
    tried = predicted_block(segment, start, distance, n)
    if tried.size < best.size { best = tried }
  }

  best
}

fn predicted_block(segment: [u64], start: Int, distance: Int, n: Int) -> List<u8> {
  var bitmap = List.filled((segment.size - start).ceil_div(8), u8(0))
  var codes = List<u8>(), payload = List<u8>()
  for at in start..segment.size {
    prediction = if at >= distance { segment[at - distance] } else { 0 }
    if segment[at] == prediction { continue }

    bytes = (segment[at] ^ prediction).le_bytes()
    var from = 0, to = 8
    while bytes[from] == 0 { from += 1 }
    while bytes[to - 1] == 0 { to -= 1 }
    bitmap[(at - start) / 8] |= u8(1) << ((at - start) % 8)
    codes.push(u8(8 * from + to - from))
    payload.extend(bytes[from..to])
  }

  if codes.is_empty() { return [u8(2 * n)] }
  tag: List<u8> = [u8(2 * n + 1)]
  tag + bitmap + codes + payload
}
