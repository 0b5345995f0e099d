import random
import ./bits { BitWriter }

test "packed fields are the bits that writing them singly gives" (seed: u32) {
  var rng = random.new(seed)
  for start in 0..64 {
    widest = [min_width, 20, 35, max_width][rng.below(4)]
    var packing = Packing(), fields = [u64(0); lanes], writer = BitWriter()
    writer.write_signed(-start.sign(), start)
    var singly = copy writer
    for lane in 0..lanes {
      width = min_width + rng.below(widest - min_width + 1)
      fields[lane] = u64((1 << width) - 1 - rng.below(2) * rng.below(1 << width))
      if packing.has_room(width) and rng.below(8) > 0 {
        packing.add(lane, width)
        singly.write(fields[lane], width)
      }
    }

    writer.reserve(packing.bits)
    writer.put_row(packing.pack(fields), packing.bits)
    expect writer.bytes() == singly.bytes()
  }
}
