part of saved

pub proof fn Header.reads_back(self, bytes: [u8]) {
  require @begins(bytes), @size <= 256 * @blocks_size
  claim meaning.parse(bytes) == @parts(bytes)

  @is_parsed(bytes)
}

spec fn Header.is_read_from(self, bytes: [u8]) -> Bool {
  opaque

  bytes.size >= fixed_size + 4 * @distances.size
    and bytes[..3] == ['T', 'F', 'S']
    and bytes[3] is (1 | 2)
    and bytes.load_le64(4) == @size
    and bytes.load_le64(12) == @blocks_size
    and bytes.load_le32(20) == @restart_interval
    and bytes[24] == @distances.size
    and @size <= block_size * @blocks_size
    and every place in 0..@distances.size { meaning.distance_at(bytes, place) == @distances[place] }
}

proof fn Header.is_parsed(self, bytes: [u8]) {
  require @is_read_from(bytes)

  spec fields_end = fixed_size + 4 * @distances.size
  spec checksum = meaning.header_checksum(bytes[..fields_end])
  spec is_checked = bytes[3] == 2
  spec index_at = fields_end + if is_checked { 4 } else { 0 }
  spec index_end = index_at + 8 * @size.ceil_div(@restart_interval)
  spec blocks_at = index_end + if is_checked { 4 * @size.ceil_div(@restart_interval) } else { 0 }
  claim if bytes.size != blocks_at + @blocks_size
      or (is_checked and bytes.load_le32(fields_end) != checksum) {
    meaning.parse(bytes) is none
  } else {
    parts = Saved {
      distances: @distances,
      interval: @restart_interval,
      size: @size,
      index: bytes[index_at..index_end],
      checksums: if is_checked {
        meaning.Checksums { header: checksum, segments: bytes[index_end..blocks_at] }
      } else {
        none
      },
      blocks: bytes[blocks_at..],
    }

    meaning.parse(bytes)
      == if not is_checked and meaning.is_relabeled(bytes, parts) { none } else { parts }
  }

  // These keep the search short.
  unfold @is_read_from(bytes)
}
