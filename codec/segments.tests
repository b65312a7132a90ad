import ./sinks { Bits }

// Two segments of three values, which are 5, 5, 5 and 0, 0, 0.
const distances: [Distance] = [1]
const index: [u8] = [0, 0, 0, 0, 0, 0, 0, 0, 4, 0, 0, 0, 0, 0, 0, 0]
const blocks: [u8] = [1, 0b001, 1, 5, 0]

fn unchecked(offsets: [u8], bytes: [u8]) -> Segments {
  sections = Sections { index: offsets, checksums: none, blocks: bytes }
  Segments { distances, restart_interval: 3, size: 6, sections }
}

fn scanned(offsets: [u8], bytes: [u8], from: Size, to: Size) -> List<u64> {
  var bits = Bits { list: [] }
  unchecked(offsets, bytes).scan(from, to, edit bits)
  bits.list
}

test "every range is read, and predictions start again at a restart point" {
  all: List<u64> = [5, 5, 5, 0, 0, 0]
  for from in 0..=6 {
    for to in from..=6 { expect scanned(index, blocks, from, to) == all[from..to] }
  }
}

test "a damaged segment is named, and the other can still be read" {
  expect scanned(index, [9, 9, 9, 9, 0], 0, 6) fails BadSegment { restart: 0 }
  expect scanned(index, [9, 9, 9, 9, 0], 3, 6) == [0, 0, 0]
  expect scanned(index, [1, 0b001, 1, 5, 0, 0], 0, 6) fails BadSegment { restart: 3 }
  expect scanned(index, [1, 0b001, 1, 5, 0, 0], 0, 3) == [5, 5, 5]
}

test "a check fails just as a scan does" {
  bytes: List<u8> = each([1, 0b001, 1, 5, 0], [9, 9, 9, 9, 0], [1, 0b001, 1, 5, 0, 0], [9, 9, 9, 9])
  for from in 0..=6 {
    for to in from..=6 {
      _ = scanned(index, bytes, from, to) catch refusal {
        expect unchecked(index, bytes).check(from, to) fails BadSegment(e) and e == refusal
        continue
      }

      expect unchecked(index, bytes).check(from, to) succeeds
    }
  }
}

test "a segment is refused unless it has its own checksum" {
  first = checksums.of_segment(7, 0, blocks[..4])
  second = each(checksums.of_segment(8, 1, [0]), checksums.of_segment(7, 0, [0]))
  stored = concat([first.le_bytes(), second.le_bytes()])
  segments = Segments {
    distances,
    restart_interval: 3,
    size: 6,
    sections: Sections { index, checksums: Checksums { header: 7, segments: stored }, blocks },
  }

  var bits = Bits { list: [] }
  segments.scan(0, 3, edit bits)
  expect bits.list == [5, 5, 5]
  expect segments.scan(3, 4, edit bits) fails BadSegment { restart: 3 }
}

test "an offset outside the blocks is refused" {
  var damaged = copy index
  damaged.store_le64(8, each(u64(6), 1 << 62, u64.max_value()))
  expect scanned(damaged, blocks, 3, 4) fails BadSegment { restart: 3 }
}
