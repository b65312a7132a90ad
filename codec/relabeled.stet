// Tells a true save of version 1 from one of version 2 that damage has relabeled.
//
// If damage turns the 2 into a 1, the save is too long for its header by the bytes that its
// checksums take, and is refused. A second change can make its length right. Its index is then
// looked for 4 bytes early, so that the header's checksum says where the first segment begins, and
// each later one seems to begin 2^32 times as far in as it does. Two rules of version 1 catch that.
//
// - Bytes that have no second segment are refused if their header is followed by the checksum that
//   version 2 would give it, either as it is, or with the blocks' size less the checksums' bytes.
//   That checksum can be 0, so they're spared if their blocks begin at 0, and either are sound or
//   don't begin with a zero. This file has that rule.
// - A segment that begins more than 9 bytes in for each earlier value, which is more than raw
//   blocks take, can be read only if all of it is sound. `Segments.segment` has that one.

part of saved

// Whether bytes that have these sections in version 1 are taken for a damaged save of version 2.
fn Header.is_relabeled(self, bytes: [u8], sections: Sections) -> Bool {
  require bytes.size >= @layout().fields_end
  proved require sections.index.size == 8 * @segment_count(), sections.checksums is none
  proved require sections.blocks.size == @blocks_size

  claim result == meaning.is_relabeled(bytes, @segments(sections).saved())

  if @segment_count() > 1 { return false }

  // A true save's blocks begin at 0. So do these if the header's checksum was 0, but then they
  // begin with the rest of version 2's first entry, which is zeros.
  has_gap = (sections.index.le64(0) else u64(@blocks_size)) != 0
  if not has_gap and sections.blocks.first() != 0 { return false }
  if not @has_checksum_of_version_2(bytes) { return false }
  if has_gap { return true }

  @segments(sections).check(0, @size) catch _ { return true }
  false
}

// Whether the header's fields are followed by the checksum that they had before the damage.
fn Header.has_checksum_of_version_2(self, bytes: [u8]) -> Bool {
  require bytes.size >= @layout().fields_end

  fields = bytes[..@layout().fields_end]
  found = bytes.le32(fields.size) else return false

  // The second change has to make up for the checksums' bytes. Either it cut that many off the
  // save, and left the blocks' size alone, or it added that many to the blocks' size.
  checksum_bytes = @layout(has_checksums: true).end - @layout(has_checksums: false).end
  found == checksum_in_version_2(fields, @blocks_size)
    or found == checksum_in_version_2(fields, @blocks_size - checksum_bytes)
}

// Returns the checksum that these fields would have in version 2, with this size for their blocks.
fn checksum_in_version_2(fields: [u8], blocks_size: Int) -> u32 {
  require fields.size >= distances_at

  claim result == meaning.checksum_in_version_2(fields, blocks_size)

  checksums.of_header(concat([
    fields[..version_at],
    [version],
    fields[save_layout.size_at..save_layout.blocks_size_at],
    u64.wrap(blocks_size).le_bytes(),
    fields[save_layout.restart_interval_at..],
  ]))
}
