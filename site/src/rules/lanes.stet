// Each head's part in a chase, as the stretches of time that the replay draws.
import ./chase { Frame }
import ./geometry { Vector }
import ./heads { Head }

pub type Effort = pulling | blocked | idle

pub fn effort_of(frame: Frame, head: Head) -> Effort {
  claim (result == :pulling) == (frame.looks.of(head) is :sees(_))
  claim (result == :blocked) == (frame.looks.of(head) is :blocked(_))
  claim if result != :pulling { frame.looks.pull(head, frame.dog) == Vector {} }

  match frame.looks.of(head) {
    :sees(_) => :pulling
    :blocked(_) => :blocked
    :no_cue => :idle
  }
}

// This runs from the tick `from`, up to but not including the tick `to`.
pub data Stretch { from: Size, to: Size, effort: Effort }

pub fn lane_of(frames: [Frame], head: Head) -> List<Stretch> {
  claim is_lane_up_to(frames.size, result, frames, head)

  var lane = List<Stretch>()
  for tick, frame in frames {
    effort = effort_of(frame, head)
    if lane.last()?.effort == effort {
      lane[lane.size - 1].to = tick + 1
    } else {
      lane.push(Stretch { from: tick, to: tick + 1, effort })
    }
  }

  lane
}

// The stretches lie end to end, and each says what the head was doing at every one of its ticks.
spec fn is_lane_up_to(end: Int, lane: [Stretch], frames: [Frame], head: Head) -> Bool {
  (if lane.is_empty() { end == 0 } else { lane[0].from == 0 and lane[lane.size - 1].to == end })
    and (every index in 1..lane.size { lane[index].from == lane[index - 1].to })
    and every stretch in lane {
      stretch.from < stretch.to <= end <= frames.size and every tick in stretch.from..stretch.to {
        effort_of(frames[tick], head) == stretch.effort
      }
    }
}
