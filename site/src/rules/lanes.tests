import ./geometry { at }
import ./heads { Look, Looks }

fn frame_with(dash: Look) -> Frame {
  Frame { dog: at(0, 0), looks: Looks { dash }, has_stick: false }
}

test "ticks that are alike make one stretch, even if the cue moves" {
  looks: List<Look> = [
    :sees(at(1, 1)), :sees(at(2, 2)), :blocked(at(3, 3)), :sees(at(4, 4)), :no_cue,
  ]
  frames = looks.map(frame_with)
  expect lane_of(frames, :dash) == [
    Stretch { from: 0, to: 2, effort: :pulling },
    Stretch { from: 2, to: 3, effort: :blocked },
    Stretch { from: 3, to: 4, effort: :pulling },
    Stretch { from: 4, to: 5, effort: :idle },
  ]
  expect lane_of(frames, :hunch) == [Stretch { from: 0, to: 5, effort: :idle }]
}
