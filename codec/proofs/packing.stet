// Follows single bits through a packing's masks.

part of packing

// Bit i of the row that some half words make.
spec fn half_bit(halves: Halves, i: Int) -> Bool {
  0 <= i < lanes * half_bits and has_bit32(halves[i / half_bits], i % half_bits)
}

spec fn Slots.takes(self, slot: Int, piece: Int, i: Int) -> Bool {
  0 <= slot < max_slots and 0 <= piece < pieces and half_bit(@all[slot][piece].mask, i)
}

// Whether no slot takes a bit for place i.
spec fn Slots.leave(self, i: Int) -> Bool {
  every slot in 0..max_slots {
    every piece in 0..pieces { not @takes(slot, piece, i) }
  }
}

spec fn Slots.take_nothing_from(self, bits: Int) -> Bool {
  every i in bits..lanes * half_bits { @leave(i) }
}

// Whether a slot that's in use takes one from this kind of piece.
spec fn Slots.have(self, i: Int, piece: Piece) -> Bool {
  @takes(0, piece, i) or @takes(1, piece, i) or (@needs_last and @takes(2, piece, i))
}

// Whether no slot takes one from any other piece.
spec fn Slots.only_have(self, i: Int, lane: Lane, piece: Piece) -> Bool {
  every slot in 0..max_slots {
    every other in 0..pieces {
      if @takes(slot, other, i) {
        other == piece and @all[slot][other].source[i / half_bits] == lane
      }
    }
  }
}

spec fn Slots.take_only(self, i: Int, origin: Origin) -> Bool {
  @have(i, origin.piece) and @only_have(i, origin.lane, origin.piece)
}

// Whether they take just what they did before for place i.
spec fn Slots.agree(self, before: Slots, i: Int) -> Bool {
  (@needs_last or not before.needs_last) and every slot in 0..max_slots {
    every piece in 0..pieces {
      @takes(slot, piece, i) == before.takes(slot, piece, i)
        and if @takes(slot, piece, i) {
          @all[slot][piece].source[i / half_bits] == before.all[slot][piece].source[i / half_bits]
        }
    }
  }
}

// Whether rotating the origin's piece brings its bit to place i's in a half word.
spec fn is_turned(rotations: [Halves; pieces], i: Int, origin: Origin) -> Bool {
  turn = Int(rotations[origin.piece][origin.lane])
  0 <= origin.bit < half_bits
    and turn < half_bits
    and (origin.bit + turn) % half_bits == i % half_bits
}

spec fn are_rotated(
  rotated: [Halves; pieces],
  fields: [Halves; pieces],
  rotations: [Halves; pieces],
) -> Bool {
  every piece in 0..pieces {
    every k in 0..lanes {
      rotated[piece][k] == fields[piece][k].rotate_left(Int(rotations[piece][k]))
    }
  }
}

// What one slot gives a half word, from one kind of piece and from all three.
spec fn Slot.taken(self, rotated: Halves, half: Lane) -> u32 {
  rotated[Int(@source[half])] & @mask[half]
}

spec fn taken(slots: [Slot; pieces], rotated: [Halves; pieces], half: Lane) -> u32 {
  opaque
  slots[0].taken(rotated[0], half)
    | slots[1].taken(rotated[1], half)
    | slots[2].taken(rotated[2], half)
}

spec fn Slots.gathered(self, rotated: [Halves; pieces], half: Lane) -> u32 {
  taken(@all[0], rotated, half)
    | taken(@all[1], rotated, half)
    | (if @needs_last { taken(@all[2], rotated, half) } else { 0 })
}

// Whether a slot gives a 1 to bit i of the row.
spec fn Slot.gives(self, rotated: Halves, i: Int) -> Bool {
  half_bit(@mask, i) and has_bit32(rotated[Int(@source[i / half_bits])], i % half_bits)
}

spec fn gives(slots: [Slot; pieces], rotated: [Halves; pieces], i: Int) -> Bool {
  slots[0].gives(rotated[0], i) or slots[1].gives(rotated[1], i) or slots[2].gives(rotated[2], i)
}

proof fn bit_of_or(a: u32, b: u32, i: Int) {
  claim has_bit32(a | b, i) == (has_bit32(a, i) or has_bit32(b, i))
}

proof fn bit_of_taken(slots: [Slot; pieces], rotated: [Halves; pieces], i: Int) {
  require 0 <= i < lanes * half_bits

  claim has_bit32(taken(slots, rotated, i / half_bits), i % half_bits) == gives(slots, rotated, i)

  (half, bit) = (i / half_bits, i % half_bits)
  prove every piece in 0..pieces {
    has_bit32(slots[piece].taken(rotated[piece], half), bit)
      == slots[piece].gives(rotated[piece], i)
  }

  (a, b) = (slots[0].taken(rotated[0], half), slots[1].taken(rotated[1], half))
  bit_of_or(a, b, bit)
  bit_of_or(a | b, slots[2].taken(rotated[2], half), bit)
}

proof fn Slots.bit_of_gathered(self, rotated: [Halves; pieces], i: Int) {
  require 0 <= i < lanes * half_bits

  claim has_bit32(@gathered(rotated, i / half_bits), i % half_bits)
    == (gives(@all[0], rotated, i)
      or gives(@all[1], rotated, i)
      or @needs_last and gives(@all[2], rotated, i))

  (half, bit) = (i / half_bits, i % half_bits)

  // Each of the three slots is treated alike.
  bit_of_taken(@all[0], rotated, i)
  bit_of_taken(@all[1], rotated, i)
  bit_of_taken(@all[2], rotated, i)
  (a, b) = (taken(@all[0], rotated, half), taken(@all[1], rotated, half))
  bit_of_or(a, b, bit)
  bit_of_or(a | b, if @needs_last { taken(@all[2], rotated, half) } else { 0 }, bit)
}

proof fn bit_of_pair(low: u32, high: u32, i: Int) {
  require 0 <= i < 64

  claim has_bit(u64(low) | (u64(high) << half_bits), i)
    == if i < half_bits { has_bit32(low, i) } else { has_bit32(high, i - half_bits) }
}

proof fn words_have_halves(words: Row, halves: Halves) {
  require every k in 0..row_words {
    words[k] == u64(halves[2 * k]) | (u64(halves[2 * k + 1]) << half_bits)
  }

  claim every i in 0..lanes * half_bits { row_bit(words, i) == half_bit(halves, i) } by {
    bit_of_pair(halves[2 * (i / 64)], halves[2 * (i / 64) + 1], i % 64)
  }
}

proof fn mask_has_bits(shift: Int, width: Int) {
  require 0 <= shift < half_bits, 0 < width <= half_bits

  spec mask = ((u64(1) << width) - 1) << shift
  claim every i in 0..half_bits { has_bit32(u32.wrap(mask), i) == (shift <= i < shift + width) }
  claim every i in 0..half_bits {
    has_bit32(u32(mask >> half_bits), i) == (i + half_bits < shift + width)
  }
}

proof fn bit_of_rotation(word: u32, turn: Int, bit: Int) {
  require 0 <= turn < half_bits, 0 <= bit < half_bits

  claim has_bit32(word.rotate_left(turn), (bit + turn) % half_bits) == has_bit32(word, bit)
}

proof fn Slots.give_origin(self, rotated: [Halves; pieces], i: Int, origin: Origin) {
  require 0 <= i < lanes * half_bits, @take_only(i, origin)

  claim (gives(@all[0], rotated, i)
      or gives(@all[1], rotated, i)
      or @needs_last and gives(@all[2], rotated, i))
    == has_bit32(rotated[origin.piece][origin.lane], i % half_bits)
}

proof fn Packing.places_each_bit(
  self,
  fields: [Halves; pieces],
  rotated: [Halves; pieces],
  halves: Halves,
  words: Row,
) {
  require are_rotated(rotated, fields, @rotations),
    every k in 0..lanes { halves[k] == @slots.gathered(rotated, k) }
  require every k in 0..row_words {
    words[k] == u64(halves[2 * k]) | (u64(halves[2 * k + 1]) << half_bits)
  }

  claim is_clear_from(words, @bits)
  claim every i, origin in @origins {
    row_bit(words, i) == has_bit32(fields[origin.piece][origin.lane], origin.bit)
  }

  words_have_halves(words, halves)
  prove every i in @bits..lanes * half_bits { not half_bit(halves, i) } by {
    @slots.bit_of_gathered(rotated, i)
  }

  prove every i in 0..@bits {
    origin = @origins[i]
    half_bit(halves, i) == has_bit32(fields[origin.piece][origin.lane], origin.bit)
  } by {
    @slots.bit_of_gathered(rotated, i)
    @slots.give_origin(rotated, i, @origins[i])
    @turns_origin(fields, rotated, i)
  }
}

proof fn Packing.turns_origin(self, fields: [Halves; pieces], rotated: [Halves; pieces], i: Int) {
  require are_rotated(rotated, fields, @rotations), 0 <= i < @bits

  spec (lane, piece, bit) = (@origins[i].lane, @origins[i].piece, @origins[i].bit)
  claim has_bit32(rotated[piece][lane], i % half_bits) == has_bit32(fields[piece][lane], bit)

  bit_of_rotation(fields[piece][lane], Int(@rotations[piece][lane]), bit)
}
