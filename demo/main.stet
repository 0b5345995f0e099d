// Records the puppet's routine, replays it, and reports the size, the time and the worst error.

import marionette { BitReader, BitWriter, Pose, Skeleton }
import ./puppet

// A minute of the routine is worked out first and then repeated, so that the times are the
// package's and not those of the routine's sines.
const routine_frames = 60 * puppet.frames_per_second

fn main() -> u8 {
  count = pose_count() else {
    Log.line("usage: demo [POSES], where POSES is a count that fits in 32 bits")
    return 2
  }

  skeleton = puppet.skeleton()
  var routine = List.filled(routine_frames, skeleton.rest_pose())
  for frame in 0..routine_frames { puppet.perform(frame, edit routine[frame]) }

  started = Clock.monotonic()
  var writer = BitWriter()
  record(skeleton, routine, count, edit writer)
  bytes = writer.bytes()
  recorded = Clock.monotonic()
  replay(skeleton, bytes, (_, _) => {})
  replayed = Clock.monotonic()

  Console.print("{Int(count).with_commas()} poses of {skeleton.joints.size} joints")
  Console.print("{F64(skeleton.pose_bits) / 8.0} bytes a pose, {bytes.size.with_commas()} in all")
  Console.print("recorded in {(recorded - started).ms()} ms")
  Console.print("replayed in {(replayed - recorded).ms()} ms")
  print_worst_errors(skeleton, routine, bytes)
  0
}

fn pose_count() -> u32? {
  match Env.args() {
    [] => 1_000_000
    [count] => u32.of(try count.to_int())
    else => none
  }
}

// The take starts with its count of poses, so that one that was cut short can't pass for whole.
fn record(skeleton: Skeleton, routine: [Pose], count: u32, edit writer: BitWriter) {
  writer.reserve(32 + Int(count) * skeleton.pose_bits)
  writer.write(count, 32)
  for frame in 0..Int(count) { skeleton.write(edit writer, routine[frame % routine.size]) }
}

fn replay(skeleton: Skeleton, bytes: [u8], show: fn(Int, Pose)) {
  var reader = BitReader(bytes), pose = skeleton.rest_pose()
  for frame in 0..Int(reader.read(32)) {
    skeleton.read(edit reader, edit pose)
    show(frame, pose)
  }
}

fn print_worst_errors(skeleton: Skeleton, routine: [Pose], bytes: [u8]) {
  var distance = 0.0, angle = 0.0
  replay(skeleton, bytes, (frame, pose) => {
    original = routine[frame % routine.size]
    for axis, x in pose.position {
      distance = max(distance, (x - original.position[axis]).abs())
    }

    for i, joint in pose.joints { angle = max(angle, joint.angle_to(original.joints[i])) }
  })

  Console.print("the root is out by at most {(distance * 1000.0).to_fixed(2)} mm on any axis")
  Console.print("a joint is out by at most {angle.to_degrees().to_fixed(2)} degrees")
}
