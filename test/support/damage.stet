// Ways to damage an archive, and to see what that has cost.

import crc
import marionette { Archive, FrameError, Recorder }
import ./takes { Frame, header_size }

// From ARCHIVE.md. The description's check follows the signature, and a chunk's check is of all
// that follows it.
const seed_at = 8
const check_size = 4
const stream_at = 20

// In the stream of the puppet's first block, these are the bits of two of frame 1's fields.
pub const last_joint_bits = (842, 868)
pub const scene_bits = (868, 874)

pub data WrongAnswer { frame: Int }

pub WrongAnswer is Shown {
  fn text(self) -> Text {
    "asking for frame {@frame} gave a wrong frame, or a wrong error"
  }
}

pub fn flipped(take bytes: List<u8>, at: Size) -> List<u8> {
  bytes[at] ^= 1
  bytes
}

// Sets these bits in the stream of the puppet's only block, and gives it a good check again.
pub fn with_ones(take bytes: List<u8>, bits: (Int, Int)) -> List<u8> {
  for bit in bits.0..bits.1 {
    bytes[header_size + stream_at + bit / 8] |= u8(1) << (bit % 8)
  }

  check = crc.crc32(bytes.load_le32(seed_at), bytes[header_size + check_size..])
  bytes.store_le32(header_size, check)
  bytes
}

// Returns the frames that give errors. It fails unless every other is right, there are no more, and
// each error is the right one and leaves the caller's frame alone.
pub fn lost_frames(edit archive: Archive, right: [Frame]) -> List<Int> fails WrongAnswer {
  var lost = List<Int>(), held = right.size - 1, frame = copy right[right.size - 1]
  for n in 0..=max(right.size, archive.frame_count) {
    {
      archive.read(n, edit frame.pose, edit frame.values)
      held = n
    } catch error {
      expected: FrameError = if n < archive.frame_count { :damaged(n) } else { :no_such_frame(n) }
      if error != expected { fail WrongAnswer { frame: n } }
      if n < right.size { lost.push(n) }
    }

    if held >= right.size or frame != right[held] { fail WrongAnswer { frame: n } }
  }

  lost
}

pub fn numbers(from: Int, to: Int) -> List<Int> { List.filled_by(to - from, i => from + i) }

// Returns the frame that carrying on is refused at, or none if it succeeds.
pub fn refused_at(saved: [u8]) -> Int? {
  _ = Recorder.carry_on(saved) catch FrameError.damaged(frame) { return frame }
  none
}
