// How the dog holds himself at each tick. It's only for show, and no rule depends on it.
import math { pi, tau }
import ../rules/chase { Frame }
import ../rules/heads { Head }

// Angles are in radians. `gazes` has one for each head, and `stride` is how far he has run.
pub data Pose {
  heading: F64 = -pi / 2.0,
  gazes: [F64; 3] = [-2.2, -1.57, -0.94],
  stride: F64 = 0.0,
}

// Where a neck leaves the shoulders, as an angle from straight ahead.
pub table neck_angle(head: Head) -> F64 {
  :dash    => -1.2
  :hunch   => 0.0
  :snuffle => 1.2
}

pub fn poses_of(frames: [Frame]) -> List<Pose> {
  var poses = List<Pose>(), pose = Pose {}
  for frame in frames {
    pose = next_pose(pose, frame)
    poses.push(pose)
  }

  poses
}

pub fn next_pose(take pose: Pose, frame: Frame) -> Pose {
  step = frame.step()
  if step.length() > 0.1 { pose.heading = eased(pose.heading, step.angle(), 0.12) }
  pose.stride += step.length()
  for head in Head.all {
    at_ease = pose.heading + neck_angle(head) * 0.7
    wanted = if frame.looks.of(head) is :sees(cue) and cue.distance_to(frame.dog) > 5.0 {
      (cue - frame.dog).angle()
    } else {
      at_ease
    }

    pose.gazes[Int(head)] = eased(pose.gazes[Int(head)], wanted, 0.22)
  }

  pose
}

// Turns part of the way from one angle to another, whichever way round is shorter.
fn eased(from: F64, to: F64, share: F64) -> F64 {
  from + ((to - from + pi).floor_mod(tau) - pi) * share
}
