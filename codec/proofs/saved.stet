// What saved.stet's claims refer to. These work a save's layout out for themselves, so that a slip
// in save_layout.stet can't change them too.

part of saved

// How many bytes come before the distances.
const fixed_size = 25

// Whether these bytes are the header's fields, followed by their checksum.
pub spec fn Header.is_sealed(self, bytes: [u8]) -> Bool {
  fields_end = fixed_size + 4 * @distances.size
  bytes.size == fields_end + 4
    and @is_written(bytes[..fields_end], @distances.size)
    and bytes.load_le32(fields_end) == meaning.header_checksum(bytes[..fields_end])
}

// Whether these bytes are the header, up to the first `count` distances.
pub spec fn Header.is_written(self, bytes: [u8], count: Int) -> Bool {
  0 <= count <= @distances.size
    and bytes.size == fixed_size + 4 * count
    and bytes[..4] == ['T', 'F', 'S', 2]
    and bytes.load_le64(4) == @size
    and bytes.load_le64(12) == @blocks_size
    and bytes.load_le32(20) == @restart_interval
    and bytes[24] == @distances.size
    and every place in 0..count { meaning.distance_at(bytes, place) == @distances[place] }
}

// Whether the bytes begin with this header, and are as long as it says.
pub spec fn Header.begins(self, bytes: [u8]) -> Bool {
  index_at = fixed_size + 4 * @distances.size + 4
  bytes.size == index_at + 12 * @segment_count() + @blocks_size and @is_sealed(bytes[..index_at])
}

pub spec fn Header.parts(self, bytes: [u8]) -> Saved {
  require @begins(bytes)

  index_at = fixed_size + 4 * @distances.size + 4
  index_end = index_at + 8 * @segment_count()
  blocks_at = index_end + 4 * @segment_count()
  Saved {
    distances: @distances,
    interval: @restart_interval,
    size: @size,
    index: bytes[index_at..index_end],
    checksums: meaning.Checksums {
      header: bytes.load_le32(index_at - 4),
      segments: bytes[index_end..blocks_at],
    },
    blocks: bytes[blocks_at..],
  }
}

pub proof fn Header.reads_back(self, bytes: [u8]) {
  require @begins(bytes), @size <= 256 * @blocks_size
  claim meaning.parse(bytes) == @parts(bytes)

  @is_parsed(bytes)
}

spec fn Header.is_read_from(self, bytes: [u8]) -> Bool {
  opaque

  bytes.size >= fixed_size + 4 * @distances.size
    and bytes[..3] == ['T', 'F', 'S']
    and bytes[3] is (1 | 2)
    and bytes.load_le64(4) == @size
    and bytes.load_le64(12) == @blocks_size
    and bytes.load_le32(20) == @restart_interval
    and bytes[24] == @distances.size
    and @size <= block_size * @blocks_size
    and every place in 0..@distances.size { meaning.distance_at(bytes, place) == @distances[place] }
}

proof fn Header.is_parsed(self, bytes: [u8]) {
  require @is_read_from(bytes)

  spec fields_end = fixed_size + 4 * @distances.size
  spec checksum = meaning.header_checksum(bytes[..fields_end])
  spec is_checked = bytes[3] == 2
  spec index_at = fields_end + if is_checked { 4 } else { 0 }
  spec index_end = index_at + 8 * @size.ceil_div(@restart_interval)
  spec blocks_at = index_end + if is_checked { 4 * @size.ceil_div(@restart_interval) } else { 0 }
  claim if bytes.size != blocks_at + @blocks_size
      or (is_checked and bytes.load_le32(fields_end) != checksum) {
    meaning.parse(bytes) is none
  } else {
    parts = Saved {
      distances: @distances,
      interval: @restart_interval,
      size: @size,
      index: bytes[index_at..index_end],
      checksums: if is_checked {
        meaning.Checksums { header: checksum, segments: bytes[index_end..blocks_at] }
      } else {
        none
      },
      blocks: bytes[blocks_at..],
    }

    meaning.parse(bytes)
      == if not is_checked and meaning.is_relabeled(bytes, parts) { none } else { parts }
  }

  // These keep the search short.
  unfold @is_read_from(bytes)
}
