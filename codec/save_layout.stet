// Where each part of a save is. Numbers have their lowest byte first.
//
//   4 bytes        "TFS" and the format's version, which is 2
//   8 bytes        how many values there are
//   8 bytes        how many bytes the blocks take
//   4 bytes        the restart interval
//   1 byte         how many distances there are, up to 127
//   4 bytes each   the distances
//   4 bytes        the header's checksum, as checksums.stet describes it
//   8 bytes each   for each segment, where it begins among the blocks
//   4 bytes each   for each segment, its checksum
//   the rest       the blocks, as block.stet describes them
//
// The header's fields are all that comes before its checksum. Version 1 is the same without the
// checksums.

pub const version_at = 3
pub const size_at = 4
pub const blocks_size_at = 12
pub const restart_interval_at = 20
pub const distance_count_at = 24
pub const distances_at = 25

pub const distance_size = 4
pub const index_entry_size = 8
pub const checksum_size = 4

// Each part ends where the next begins. In version 1, those that hold checksums are empty.
pub data SaveLayout {
  has_checksums: Bool,
  fields_end: Int,
  index_at: Int,
  checksums_at: Int,
  blocks_at: Int,
  end: Int,
}

pub inline fn SaveLayout.new(
  distance_count: Size,
  segment_count: Size,
  blocks_size: Size,
  has_checksums: Bool = true,
) -> SaveLayout {
  each_checksum = if has_checksums { checksum_size } else { 0 }
  fields_end = distances_at + distance_size * distance_count
  index_at = fields_end + each_checksum
  checksums_at = index_at + index_entry_size * segment_count
  blocks_at = checksums_at + each_checksum * segment_count
  end = blocks_at + blocks_size
  SaveLayout { has_checksums, fields_end, index_at, checksums_at, blocks_at, end }
}
