# The layout of an archive
This is all that it takes to write a reader. test/other_reader.py is a small one, for finished archives with no damage.

An archive is these, with nothing between them:

1. The 8 ASCII bytes `MARION01`.
2. A chunk with the description.
3. A chunk for each *block* of 64 frames. Blocks are numbered from 0.
4. If it's finished, one more block, with the last 0 to 63 frames. Any zero bytes may follow.

## Streams
A stream is a series of fields, with nothing between them. Bit i of a stream is bit i mod 8 of its byte ⌊i / 8⌋, where bit 0 is the lowest, and each field has its lowest bit first. After the last field comes a 1 bit, and then zeros up to a whole byte.

Integers are unsigned, unless they're called signed, which is two's complement. A float is the 64 bits of an IEEE 754 double.

## Chunks
| Offset | Bytes | Holds, with the lowest byte first |
|-|-|-|
| 0 | 4 | The check |
| 4 | 8 | L, the number of bits in the stream's fields |
| 12 | 8 | L with every bit inverted |
| 20 | ⌊L / 8⌋ + 1 | The stream |

The check is the CRC-32 of gzip and PNG, over the chunk from offset 4 to its end, carried on from a *seed*. In zlib that's `crc32(seed, bytes, size)`. The description's seed is 0, and every block's is the description's check.

A chunk is *whole* if its two lengths agree and all of its bytes are there. It's *intact* if its check is right too.

## The description
| Bits | Field |
|-|-|
| 64, 64 | The frame rate, as a number of frames and the seconds that they take. Each is from 1 to 2^63 − 1 |
| 136 each | Three ranges, for the root's x, y and z |
| 64 | The number of joints, at most 65,536 |
| 8 each | Each joint's bits for a component, from 4 to 20 |
| 64 | The number of channels, at most 65,536 |
| 136 or 144 each | Each channel |

- A **range** is its low and high limits as floats, and then its bits, from 1 to 48, in 8 bits. The high limit is above the low one by a finite amount, and the step (below) is at least 2^−1022.
- An **integer channel** is 0 in 8 bits, and then its low and high limits, each signed in 64 bits. The high one is no less than the low.
- A **number channel** is 1 in 8 bits, and then a range.

Refuse the archive unless this chunk is intact, and holds just these fields.

## A block
| Bits | Field |
|-|-|
| 64 | The block's number |
| 32 | Block 0's check. Block 0 itself has 0 here |
| F each | Its frames |

A frame has a field for the root's x, y and z, then for each joint, and then for each channel. F is the sum of their widths. To get the same numbers to the last bit, work in doubles and round after each operation, with no fused multiply-add.

- **An integer** has the fewest bits that hold high − low, which is none if they're equal. Its value is low + field. A value above high is impossible.
- **A number** has its range's bits. Let last = 2^bits − 1 and step = (high − low) / last. Its value is high if the field is last, and otherwise low + field × step.
- **A joint** with n bits for a component has an index of 2 bits, and then three codes of n bits.
  1. Let zero = 2^(n − 1) − 1, and subtract it from the codes to get a, b and c.
  2. Let whole = 2 × zero² and missing = whole − a² − b² − c². The field is impossible if missing is negative, or if a, b or c is above zero.
  3. Let step = 1 / (zero × √2). The index names a component, from 0 to 3 for x, y, z and w, which is √(missing / whole). The three after it, going round from w to x, are a × step, b × step and c × step.

## Finding a frame
First drop any zero bytes from the end of what follows the description. No chunk ends with one.

A block of 64 frames takes S = 33 + 8 × F bytes, so block k's *place* is the S bytes that start k × S after the description. The block is *found* if a whole chunk starts there, with an L from 96 to 96 + 64 × F, and the number k. It then has ⌊(L − 96) / F⌋ frames.

Frame n starts at bit 96 + (n mod 64) × F of the stream of block ⌊n / 64⌋. It isn't there unless n is less than the count of frames. It's damaged unless all of these hold:
- Its block is found and intact.
- Its block has block 0's check. Skip this for block 0, or if block 0 isn't found and intact.
- Its fields end before the stream's last 1 bit, and none is impossible.

## Finding the end
Take the place that has the last byte, and call its number k. If there are no bytes, there are no frames.

The archive is **finished** if block k meets the first two of those conditions, takes fewer than S bytes, and ends at the last byte.

If block k is found, the **count of frames** is 64 × k and that block's frames. If it isn't, drop that place's bytes and the zeros before them, and try once more with the place that's now last. If that block isn't found either, count 64 frames for each whole S bytes that are left.
