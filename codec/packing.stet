// Packs a vector of fields end to end into words, lowest bit first. The widths are fixed, so where
// each field goes is worked out once.

import ./bits { Row, RowBits, max_row_bits, row_words, word_bits }

pub const lanes = 16

// A field is narrower than a word, so shifting it right by 63 bits does what 64 would.
const min_width = 14
const max_width = 62

// The most fields that can start in one word.
const max_heads = (word_bits - 1) / min_width + 1

pub type Lane = Int where 0 <= it < lanes
type Shift = Int where 0 <= it < word_bits

// A field's head is its part in the word where it starts, and its tail is any part in the next.
pub type Packing {
  // These are for each lane.
  head_shift: [Shift; lanes] = [0; lanes],
  tail_shift: [Shift; lanes] = [word_bits - 1; lanes],

  // These are for each word, and name the lanes that go into it. A word with fewer heads repeats
  // one, and a word with none has no bits in its mask. Lane 0 has no tail, so it stands for none.
  heads: [[Lane; row_words]; max_heads] = [[0; row_words]; max_heads],
  head_mask: Row = [0; row_words],
  tail: [Lane; row_words] = [0; row_words],
  pub readonly bits: RowBits = 0,
}

pub fn Packing.new() -> Packing { Packing {} }

pub fn Packing.has_room(self, width: Int) -> Bool { width <= max_row_bits - @bits }

// Puts a lane's field after those of earlier lanes. A lane that's never added is left out.
pub fn Packing.add(edit self, lane: Lane, width: Int) {
  require min_width <= width <= max_width, @has_room(width)

  (word, shift) = (@bits / word_bits, @bits % word_bits)
  @head_shift[lane] = shift
  @tail_shift[lane] = min(word_bits - shift, word_bits - 1)

  // No two heads are within min_width of each other, so each has a slot that no later one takes.
  first_slot = if @head_mask[word] == 0 { 0 } else { shift / min_width }
  for slot in first_slot..max_heads { @heads[slot][word] = lane }
  @head_mask[word] = u64.max_value()
  if shift + width > word_bits { @tail[word + 1] = lane }
  @bits += width
}

// Each field has to fit its width. The bits after the last one are zeros.
pub inline fn Packing.pack(self, fields: [u64; lanes]) -> Row {
  var heads = [u64(0); lanes], tails = [u64(0); lanes], words = [u64(0); row_words]
  for k in 0..lanes {
    heads[k] = fields[k] <<% @head_shift[k]
    tails[k] = fields[k] >> @tail_shift[k]
  }

  for slot in 0..max_heads {
    for k in 0..row_words { words[k] |= heads[@heads[slot][k]] }
  }

  for k in 0..row_words { words[k] = (words[k] & @head_mask[k]) | tails[@tail[k]] }
  words
}
