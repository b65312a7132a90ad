part of replay

pub proof fn has_saved_size(stream: Series, bytes: [u8]) {
  require meaning.parse(bytes) is some(parts) and parts.is_guarded() and stream.is_saved_as(parts)
  claim bytes.size == saved_size(stream)

  if meaning.parse(bytes) is some(found) { meaning.has_layout(bytes, found) }
}

pub proof fn words_read_back(values: [u64]) {
  claim raw_values(format.words(values)) == values

  prove every i in 0..values.size { format.words(values).load_le64(8 * i) == values[i] } by {
    format.word_reads_back(values, format.words(values), 0, i)
  }
}
