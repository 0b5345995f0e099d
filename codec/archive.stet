// Opens an archive, and reads its frames in any order.

part proofs/archive

import ./bits { BitReader, bit_at }
import ./blocks { Blocks, bit_ahead, block_bits, block_frames, left_in_block }
import ./channel { ChannelValue }
import ./chunk { Chunk }
import ./description { Description }
import ./header { Header, OpenError, read_header }
import ./layout
import ./lists { max_list_size }
import ./packing
import ./range { Range }
import ./row_decoder
import ./skeleton { Pose }

// For a read, a case's number is the frame that was asked for. For carrying on, it's the first
// frame that can't be read, and for trimming, the first such frame that would be kept.
pub type FrameError = no_such_frame(Int) | damaged(Int)

pub FrameError is Shown {
  fn text(self) -> Text {
    match self {
      :no_such_frame(frame) => "the archive has no frame {frame}"
      :damaged(frame) => "frame {frame} of the archive is damaged"
    }
  }
}

data CheckedBlock { number: Size, chunk: Chunk }

// It borrows its bytes.
pub type Archive {
  pub readonly description: Description,
  pub readonly frame_count: Size,
  pub readonly is_finished: Bool,
  internal readonly header_size: Size,
  internal readonly blocks: Blocks,

  // The block that was read last, so that replaying in order checks each one only once.
  checked: CheckedBlock? = none,

  // A frame is decoded here first, so that a failure can't leave the caller with part of one.
  pose: Pose,
  values: List<ChannelValue>,
}
  claim @frame_count == @blocks.frame_count() and @is_finished == @blocks.is_finished()
  claim @blocks.stride() == layout.stride(@description.frame_bits)
  claim @pose.joints.size == @description.skeleton.joints.size
  claim @values.size == @description.channels.size
  claim if @checked is some(checked) { @blocks.intact(checked.number) == checked.chunk }

// Whether the frame's block is intact, and its fields there decode to this pose and these values.
spec fn Archive.has(self, frame: Int, pose: Pose, values: [ChannelValue]) -> Bool {
  0 <= frame < @frame_count
    and @start_of(frame) is some(reader)
    and @description.is_read(reader, pose, values)
}

// What `reader_at` gives, without its cache.
internal spec fn Archive.start_of(self, frame: Size) -> BitReader? {
  block = try @blocks.intact(frame / layout.block_frames)
  reader_in(block, layout.block_bits(@description.frame_bits, frame % layout.block_frames))
}

// Whether the frame's block is intact, and is long enough to have it.
spec fn Archive.is_stored(self, frame: Size) -> Bool {
  @start_of(frame) is some(reader) and @description.frame_bits <= reader.bits_left()
}

internal spec fn Archive.are_stored(self, first: Size, count: Int) -> Bool {
  every frame in first..first + count { frame < @frame_count and @is_stored(frame) }
}

// Whether it was opened from these bytes.
internal spec fn Archive.is_from(self, bytes: [u8]) -> Bool {
  @header_size <= bytes.size <= max_list_size
    and identical(@blocks, Blocks(bytes[@header_size..], @description.frame_bits, @blocks.seed))
}

// This checks only the description and the two ends. Damage elsewhere shows as frames are read.
pub fn Archive.open(bytes: [u8]) -> Archive fails OpenError {
  // These have the checks that any Range or Skeleton gets as it's made.
  claim never panics except [Range.with_bits, row_decoder.decoders_for, packing.Slots.take_bits]
  claim if succeeds {
    result.header_size <= bytes.size
      and identical(
        result.blocks,
        Blocks(bytes[result.header_size..], result.description.frame_bits, result.blocks.seed),
      )
  }

  Header { description, size, check } = read_header(bytes)
  blocks = Blocks(bytes[size..], description.frame_bits, check)
  (pose, values) = (description.skeleton.rest_pose(), description.lowest_values())
  Archive {
    description,
    frame_count: blocks.frame_count(),
    is_finished: blocks.is_finished(),
    header_size: size,
    blocks,
    pose,
    values,
  }
}

// Overwrites the pose and the values with a frame, counting from 0. A failure leaves both alone.
pub fn Archive.read(edit self, frame: Int, edit pose: Pose, edit values: [ChannelValue])
    fails FrameError {
  require pose.joints.size == @description.skeleton.joints.size
  require values.size == @description.channels.size

  claim never panics
  claim never allocates
  claim if succeeds { (old self).has(frame, pose, values) }
  claim if fails { identical(pose, old pose) and identical(values, old values) }
  claim (fails :no_such_frame(_)) == not (0 <= frame < @frame_count)

  @decode(frame)
  pose.position = @pose.position
  pose.joints.copy_from(@pose.joints)
  values.copy_from(@values)
}

// Fails with the first frame that can't be read, whether it's counted or not.
internal fn Archive.check_all(edit self) fails FrameError {
  claim if succeeds { @are_stored(0, @frame_count) and @blocks.ends_cleanly() }

  @check_frames(0, @frame_count)

  // A block whose lengths or number are damaged isn't counted, but it may be the only copy.
  if not @blocks.ends_cleanly() { fail :damaged(@frame_count) }
}

// Fails with the first of these frames that `read` wouldn't give.
internal fn Archive.check_frames(edit self, first: Size, count: Size) fails FrameError {
  require first + count <= @frame_count

  claim never fails :no_such_frame(_)
  claim if fails :damaged(frame) { first <= frame < first + count }
  claim if succeeds { @are_stored(first, count) }

  for frame in first..first + count { @decode(frame) }
}

// Returns a reader at the start of some frames of one block, which have been checked.
internal fn Archive.reader_for(edit self, first: Size, count: Size) -> BitReader {
  proved require 0 < count <= left_in_block(first), @are_stored(first, count)

  claim never panics
  claim identical(some(result), (old self).start_of(first))
  claim count * @description.frame_bits <= result.bits_left()

  proof @stored_frames_are_ahead(first, count)
  @reader_at(first) else panic("the frames have been checked")
}

fn Archive.decode(edit self, frame: Int) fails FrameError {
  claim if succeeds { @blocks.intact(frame / layout.block_frames) is not none }
  claim if succeeds { @is_stored(frame) }

  if not (0 <= frame < @frame_count) { fail :no_such_frame(frame) }
  var reader = @reader_at(frame) else fail :damaged(frame)
  @description.read_frame(edit reader, edit @pose, edit @values) catch _ { fail :damaged(frame) }
}

// Returns a reader at the start of the frame, or none if its block is damaged.
fn Archive.reader_at(edit self, frame: Size) -> BitReader? {
  claim identical(result, (old self).start_of(frame))

  block = try @block(frame / block_frames)
  reader_in(block, block_bits(@description.frame_bits, frame % block_frames))
}

fn reader_in(block: Chunk, position: Int) -> BitReader? {
  require position >= 0

  claim never panics
  claim if result is some(reader) { reader.position == position }

  var reader = BitReader(block.stream()) catch _ { return none }
  if position > reader.bits_left() { return none }
  reader.skip(position)
  reader
}

fn Archive.block(edit self, number: Size) -> Chunk? {
  if @checked is some(checked) and checked.number == number { return checked.chunk }
  chunk = try @blocks.intact(number)
  @checked = CheckedBlock { number, chunk }
  chunk
}
