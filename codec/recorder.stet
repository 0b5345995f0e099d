// Records a take as an archive, whose bytes the caller collects in pieces.

import ./archive { Archive, FrameError }
import ./bits { BitReader, BitWriter, ReadError, WriteError }
import ./blocks { block_bits, block_frames, start_block }
import ./channel { Channel, ChannelValue }
import ./chunk { append_chunk, chunk_size }
import ./description { Description, FrameRate }
import ./header { OpenError, append_header }
import ./skeleton { Pose, Skeleton }

pub data AlreadyFinished {}

pub AlreadyFinished is Shown {
  fn text(self) -> Text { "the archive has been finished" }
}

pub type Recorder {
  pub readonly description: Description,
  pub readonly frame_count: Size = 0,
  pub readonly is_finished: Bool = false,

  // The checks of the description and of the first block.
  seed: u32,
  first_check: u32 = 0,

  // This has the frames that are held back.
  block: BitWriter,

  // The first `collected` of these have been lent to the caller, and go when the next block comes.
  ready: List<u8>,
  collected: Size = 0,
} where collected <= ready.size

// The description is ready to collect at once.
pub fn Recorder.new(take skeleton: Skeleton, rate: FrameRate, channels: [Channel]) -> Recorder {
  description = Description(skeleton, rate, channels)
  var block = BitWriter(), ready = List<u8>()
  seed = append_header(edit ready, description)
  reserve_block(edit block, edit ready, description.frame_bits)
  start_block(edit block, 0, 0)
  Recorder { description, seed, block, ready }
}

// Returns a recorder that has all of the saved archive's frames, and how many of the saved bytes to
// keep. Its pieces go after those. It fails with the first frame that's damaged, if there is one.
//
// A finished archive's last frames, up to 63, are in the next piece and not in the bytes to keep.
// So don't cut the only copy until that piece has been saved.
pub fn Recorder.carry_on(saved: [u8]) -> (Recorder, Size) fails OpenError | FrameError {
  var archive = Archive.open(saved)
  frame_count = archive.frame_count
  for frame in 0..frame_count { archive.decode(frame) }

  (full, held) = (frame_count / block_frames, frame_count % block_frames)
  first_check = if full > 0 {
    archive.blocks.first_check else fail FrameError.damaged(0)
  } else {
    0
  }

  var block = BitWriter(), ready = List<u8>()
  reserve_block(edit block, edit ready, archive.description.frame_bits)
  start_block(edit block, full, first_check)

  // The bits are copied, since a rotation that's decoded and encoded again may get another field.
  if held > 0 {
    first = frame_count - held
    reader = archive.reader_at(first) else fail FrameError.damaged(first)
    copy_bits(reader, held * archive.description.frame_bits, edit block) catch _ {
      fail FrameError.damaged(first)
    }
  }

  recorder = Recorder {
    description: archive.description,
    frame_count,
    seed: archive.blocks.seed,
    first_check,
    block,
    ready,
  }

  (recorder, archive.header_size + full * archive.blocks.stride())
}

fn copy_bits(take reader: BitReader, bits: Size, edit writer: BitWriter) fails ReadError {
  for _ in 0..bits { writer.append(reader.read(1), 1) }
}

fn reserve_block(edit block: BitWriter, edit ready: List<u8>, frame_bits: Size) {
  bits = block_bits(frame_bits, block_frames)
  block.reserve(bits)
  ready.reserve(chunk_size(bits))
}

// Stores the whole frame or none of it. There has to be one value for each channel, in order.
pub fn Recorder.write(edit self, pose: Pose, values: [ChannelValue])
    fails WriteError | AlreadyFinished {
  require pose.joints.size == @description.skeleton.joints.size
  require values.size == @description.channels.size

  if @is_finished { fail AlreadyFinished {} }
  @description.write_frame(edit @block, pose, values)
  @frame_count += 1
  if @frame_count % block_frames == 0 {
    check = @end_block()
    if @frame_count == block_frames { @first_check = check }
    start_block(edit @block, @frame_count / block_frames, @first_check)
  }
}

// Makes the rest of the archive ready to collect. Finishing again does nothing.
pub fn Recorder.finish(edit self) {
  if @is_finished { return }
  _ = @end_block()
  @is_finished = true
}

fn Recorder.end_block(edit self) -> u32 {
  @ready.remove_range(0, replace(edit @collected, 0))
  append_chunk(edit @ready, @seed, edit @block)
}

// Lends the next piece of the archive, which is all that has become ready since the last call, and
// may be empty. It's never given again.
pub fn Recorder.collect(edit self) -> edit [u8] {
  start = @collected
  @collected = @ready.size
  @ready[start..]
}
