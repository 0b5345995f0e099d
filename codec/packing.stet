// Packs a vector of fields end to end into words, lowest bit first. The widths are fixed, so where
// each bit goes is worked out once.
//
// A field comes in three pieces, each somewhere in a u32. Rotating a piece puts its bits at the
// places that they have in the stream's half words, even if it spans two. Each half word then takes
// the bits that it needs from the pieces that touch it.

part proofs/packing

import ./bits { Row, RowBits, is_clear_from, max_row_bits, row_bit, row_words }

pub const lanes = 2 * row_words
pub const pieces = 3
const half_bits = 32

// Of one kind of piece, no more than this many touch a half word, since a field has at least 14
// bits. Most skeletons have wider ones, and need a slot less.
const max_slots = 3

pub type Lane = Int where 0 <= it < lanes
pub type Piece = Int where 0 <= it < pieces
pub type Halves = [u32; lanes]

type Source = u32 where it < lanes

// For each half word, a lane and the bits to take from it.
data Slot { source: [Source; lanes] = [0; lanes], mask: Halves = [0; lanes] }

type Slots {
  all: [[Slot; pieces]; max_slots] = [[Slot {}; pieces]; max_slots],
  needs_last: Bool = false,
}

// Which bit of which piece goes to some place in the row.
pub data Origin { lane: Lane, piece: Piece, bit: Int }

pub type Packing {
  rotations: [Halves; pieces] = [[0; lanes]; pieces],
  slots: Slots = Slots {},
  pub readonly bits: RowBits = 0,
  pub readonly origins: ProofOnly<List<Origin>> = proof_only([]),
}
  claim @origins.size == @bits
  claim every i, origin in @origins {
    @slots.take_only(i, origin) and is_turned(@rotations, i, origin)
  }
  claim @slots.take_nothing_from(@bits)

pub fn Packing.new() -> Packing {
  claim result.bits == 0

  Packing {}
}

pub fn Packing.has_room(self, width: Int) -> Bool { width <= max_row_bits - @bits }

// Puts width bits of a piece, from low_bit up, after those that have been added. Its other bits are
// left out.
pub fn Packing.add(edit self, lane: Lane, piece: Piece, low_bit: Int, width: Int) {
  require 0 <= low_bit < half_bits, 0 < width <= half_bits - low_bit, @has_room(width)
  proved require every origin in @origins { origin.lane != lane or origin.piece != piece }

  claim @bits == old @bits + width
  claim every i in 0..old @bits { @origins[i] == old @origins[i] }
  claim every i in old @bits..@bits {
    @origins[i] == Origin { lane, piece, bit: low_bit + i - old @bits }
  }

  (half, shift) = (@bits / half_bits, @bits % half_bits)
  @rotations[piece][lane] = u32((shift - low_bit).floor_mod(half_bits))
  mask = ((u64(1) << width) - 1) << shift
  proof mask_has_bits(shift, width)
  @slots.take_bits(half, lane, piece, u32.wrap(mask))
  if shift + width > half_bits {
    @slots.take_bits(half + 1, lane, piece, u32(mask >> half_bits))
  }

  @origins =
    proof_only(@origins + range_list(0, width).map(k => Origin { lane, piece, bit: low_bit + k }))
  @bits += width
  prove every i in 0..old @bits {
    @slots.take_only(i, @origins[i]) and is_turned(@rotations, i, @origins[i])
  }

  prove every i in old @bits..@bits {
    @slots.take_only(i, @origins[i]) and is_turned(@rotations, i, @origins[i])
  }
}

fn Slots.take_bits(edit self, half: Lane, lane: Lane, piece: Piece, mask: u32) {
  spec before = old self
  claim every i in 0..lanes * half_bits {
    if i / half_bits == half and has_bit32(mask, i % half_bits) {
      not before.leave(i) or (@have(i, piece) and @only_have(i, lane, piece))
    } else {
      @agree(before, i)
    }
  }

  slot = @all.find_where(slots => slots[piece].mask[half] == 0)
    else panic("no field is narrow enough to need another slot")
  @all[slot][piece].source[half] = u32(lane)
  @all[slot][piece].mask[half] = mask
  if slot == max_slots - 1 { @needs_last = true }
}

pub inline fn Packing.pack(self, fields: [Halves; pieces]) -> Row {
  claim is_clear_from(result, @bits)
  claim every i, origin in @origins {
    row_bit(result, i) == has_bit32(fields[origin.piece][origin.lane], origin.bit)
  }

  var rotated = [[u32(0); lanes]; pieces], halves = [u32(0); lanes], words = [u64(0); row_words]
  for piece in 0..pieces {
    for k in 0..lanes {
      rotated[piece][k] = fields[piece][k].rotate_left(Int(@rotations[piece][k]))
    }
  }

  prove are_rotated(rotated, fields, @rotations)
  for slot in 0..max_slots - 1 { gather(@slots.all[slot], rotated, edit halves) }

  // This step keeps the proof quick for a program that imports the package.
  prove every k in 0..lanes {
    halves[k] == taken(@slots.all[0], rotated, k) | taken(@slots.all[1], rotated, k)
  }

  if @slots.needs_last { gather(@slots.all[max_slots - 1], rotated, edit halves) }
  prove every k in 0..lanes { halves[k] == @slots.gathered(rotated, k) }
  for k in 0..row_words {
    words[k] = u64(halves[2 * k]) | (u64(halves[2 * k + 1]) << half_bits)
  }

  proof @places_each_bit(fields, rotated, halves, words)
  words
}

inline fn gather(slots: [Slot; pieces], rotated: [Halves; pieces], edit halves: Halves) {
  claim every k in 0..lanes { halves[k] == old halves[k] | taken(slots, rotated, k) }

  for piece in 0..pieces {
    from = rotated[piece]
    for k in 0..lanes {
      halves[k] |= from[Int(slots[piece].source[k])] & slots[piece].mask[k]
    }
  }
}
