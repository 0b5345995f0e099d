import random
import ./bits { BitWriter }

test "packed pieces are the bits that writing them singly gives" (seed: u32) {
  var rng = random.new(seed)
  for start in 0..64 {
    widest = [4, 6, 11, 20][rng.below(4)]
    var packing = Packing(), fields = [[u32(0); lanes]; pieces], writer = BitWriter()
    writer.write_signed(-start.sign(), start)
    var singly = copy writer
    for lane in 0..lanes {
      bits = 4 + rng.below(widest - 3)
      is_packed = packing.has_room(2 + 3 * bits) and rng.below(8) > 0
      for piece, width in [2 + bits, bits, bits] {
        low_bit = rng.below(half_bits - width + 1)
        fields[piece][lane] = ~u32(rng.below(2) * rng.below(1 << half_bits))
        if is_packed {
          packing.add(lane, piece, low_bit, width)
          singly.write(u64(Int(fields[piece][lane] >> low_bit) % (1 << width)), width)
        }
      }
    }

    writer.reserve(packing.bits)
    writer.put_row(packing.pack(fields), packing.bits)
    expect writer.bytes() == singly.bytes()
  }
}
