// The checksums that guard a saved stream. Each is a CRC-32, as in gzip.
//
// The header's covers the header's other bytes. A segment's covers those same bytes, then its
// number in 8 bytes, counting from 0, and then its blocks. So sound blocks are refused too if they
// turn up in another segment's place, or under another header.
//
// The index needs no checksum of its own, since a damaged entry gives a segment other bytes.

import crc
import ./meaning
import ./save_layout { checksum_size }

// `segments` has 4 bytes for each segment, lowest first.
pub data Checksums { header: u32, segments: [u8] }

// Returns them in the terms of meaning.stet. Version 1 of the format has none.
pub spec fn as_saved(checksums: Checksums?) -> meaning.Checksums? {
  found = try checksums
  meaning.Checksums { header: found.header, segments: found.segments }
}

pub fn of_header(fields: [u8]) -> u32 {
  claim result == meaning.header_checksum(fields)

  crc.crc32(0, fields)
}

// This carries on from the header's checksum.
pub fn of_segment(header: u32, number: Size, blocks: [u8]) -> u32 {
  claim result == meaning.segment_checksum(header, number, blocks)

  crc.crc32(crc.crc32(header, u64(number).le_bytes()), blocks)
}

pub fn Checksums.accepts(self, number: Size, blocks: [u8]) -> Bool {
  @segments.le32(checksum_size * number) == of_segment(@header, number, blocks)
}
