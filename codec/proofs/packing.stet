// Follows single bits through a packing's masks.

part of packing

// Bit i of the row that some half words make.
spec fn half_bit(halves: Halves, i: Int) -> Bool {
  0 <= i < lanes * half_bits and has_bit32(halves[i / half_bits], i % half_bits)
}

spec fn Slots.take_nothing_from(self, bits: Int) -> Bool {
  every slot in 0..max_slots {
    every piece in 0..pieces {
      every i in bits..lanes * half_bits { not half_bit(@all[slot][piece].mask, i) }
    }
  }
}

// What one slot gives a half word, from one kind of piece and from all three.
spec fn Slot.taken(self, rotated: Halves, half: Lane) -> u32 {
  rotated[Int(@source[half])] & @mask[half]
}

spec fn taken(slots: [Slot; pieces], rotated: [Halves; pieces], half: Lane) -> u32 {
  slots[0].taken(rotated[0], half)
    | slots[1].taken(rotated[1], half)
    | slots[2].taken(rotated[2], half)
}

spec fn Slots.gathered(self, rotated: [Halves; pieces], half: Lane) -> u32 {
  taken(@all[0], rotated, half)
    | taken(@all[1], rotated, half)
    | (if @needs_last { taken(@all[2], rotated, half) } else { 0 })
}

// Whether a slot gives a 1 to bit i of the row.
spec fn Slot.gives(self, rotated: Halves, i: Int) -> Bool {
  half_bit(@mask, i) and has_bit32(rotated[Int(@source[i / half_bits])], i % half_bits)
}

spec fn gives(slots: [Slot; pieces], rotated: [Halves; pieces], i: Int) -> Bool {
  slots[0].gives(rotated[0], i) or slots[1].gives(rotated[1], i) or slots[2].gives(rotated[2], i)
}

proof fn bit_of_or(a: u32, b: u32, i: Int) {
  claim has_bit32(a | b, i) == (has_bit32(a, i) or has_bit32(b, i))
}

proof fn bit_of_and(a: u32, b: u32, i: Int) {
  claim has_bit32(a & b, i) == (has_bit32(a, i) and has_bit32(b, i))
}

proof fn bit_of_taken(slots: [Slot; pieces], rotated: [Halves; pieces], i: Int) {
  require 0 <= i < lanes * half_bits

  claim has_bit32(taken(slots, rotated, i / half_bits), i % half_bits) == gives(slots, rotated, i)

  (half, bit) = (i / half_bits, i % half_bits)
  prove every piece in 0..pieces {
    has_bit32(slots[piece].taken(rotated[piece], half), bit)
      == slots[piece].gives(rotated[piece], i)
  } by {
    bit_of_and(rotated[piece][Int(slots[piece].source[half])], slots[piece].mask[half], bit)
  }

  (a, b) = (slots[0].taken(rotated[0], half), slots[1].taken(rotated[1], half))
  bit_of_or(a, b, bit)
  bit_of_or(a | b, slots[2].taken(rotated[2], half), bit)
}

proof fn Slots.bit_of_gathered(self, rotated: [Halves; pieces], i: Int) {
  require 0 <= i < lanes * half_bits

  claim has_bit32(@gathered(rotated, i / half_bits), i % half_bits)
    == (gives(@all[0], rotated, i)
      or gives(@all[1], rotated, i)
      or @needs_last and gives(@all[2], rotated, i))

  (half, bit) = (i / half_bits, i % half_bits)
  bit_of_taken(@all[0], rotated, i)
  bit_of_taken(@all[1], rotated, i)
  bit_of_taken(@all[2], rotated, i)
  (a, b) = (taken(@all[0], rotated, half), taken(@all[1], rotated, half))
  bit_of_or(a, b, bit)
  bit_of_or(a | b, if @needs_last { taken(@all[2], rotated, half) } else { 0 }, bit)
}

proof fn bit_of_pair(low: u32, high: u32, i: Int) {
  require 0 <= i < 64

  claim has_bit(u64(low) | (u64(high) << half_bits), i)
    == if i < half_bits { has_bit32(low, i) } else { has_bit32(high, i - half_bits) }
}

proof fn words_have_halves(words: Row, halves: Halves) {
  require every k in 0..row_words {
    words[k] == u64(halves[2 * k]) | (u64(halves[2 * k + 1]) << half_bits)
  }

  claim every i in 0..lanes * half_bits { row_bit(words, i) == half_bit(halves, i) } by {
    bit_of_pair(halves[2 * (i / 64)], halves[2 * (i / 64) + 1], i % 64)
  }
}

proof fn mask_has_bits(shift: Int, width: Int) {
  require 0 <= shift < half_bits, 0 < width <= half_bits

  spec mask = ((u64(1) << width) - 1) << shift
  claim every i in 0..half_bits { has_bit32(u32.wrap(mask), i) == (shift <= i < shift + width) }
  claim every i in 0..half_bits {
    has_bit32(u32(mask >> half_bits), i) == (i + half_bits < shift + width)
  }
}
