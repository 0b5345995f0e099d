// Proves that a chunk is accepted as it was written, and never when it's cut or has one byte
// changed.

part of chunk

internal proof fn sound_chunk_is_accepted(bytes: [u8], size: Size, seed: u32) {
  require size <= bytes.size <= max_list_size, is_sound(bytes[..size], seed)

  claim first_chunk(bytes) is some(chunk) and chunk.bytes == bytes[..size] and chunk.is_intact(seed)
}

internal proof fn cut_chunk_is_refused(whole: [u8], bit_count: Int, cut: [u8]) {
  require has_length(whole, bit_count), cut.is_prefix_of(whole)
  require cut.size < layout.chunk_size(bit_count), cut.size <= max_list_size

  claim first_chunk(cut) is none
}

// Whether the bytes differ just at this one place, as far as both go.
internal spec fn differ_only_at(bytes: [u8], changed: [u8], at: Int) -> Bool {
  every i in 0..min(bytes.size, changed.size) { (bytes[i] != changed[i]) == (i == at) }
}

// The changed chunk may be cut short too, or be followed by anything.
internal proof fn changed_chunk_is_refused(sound: [u8], changed: [u8], at: Size, seed: u32) {
  require is_sound(sound, seed), at < sound.size
  require changed.size <= max_list_size, differ_only_at(sound, changed, at)

  claim not (first_chunk(changed) is some(chunk) and chunk.is_intact(seed))

  if first_chunk(changed) is some(chunk) {
    // One byte can't change both copies of the length.
    prove chunk.bytes.size == sound.size
    if at >= layout.length_at {
      crc.crc32_shows_change(seed, sound[layout.length_at..], at - layout.length_at, changed[at])
    }
  }
}
