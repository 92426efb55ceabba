// The stage while the player aims and watches: what their input does, and what's drawn.
import browser
import ../aim
import ../game
import ../paint/brush { Pen }
import ../paint/scene
import ../playback
import ../rules/aiming { aimed_at }
import ./input { Input }

// A handle can be picked up from a fingertip away, however small the garden is drawn.
const reach_in_pixels = 28.0

// How many centimeters an arrow moves the target.
const step = 10.0
const fine_step = 2.0

pub fn handle(heard: Input) {
  match heard {
    :pressed(pointer) => aim.start_drag(pointer.id, pointer.place, reach_in_pixels * pointer.pixel)
    :moved(pointer) => aim.move_drag(pointer.id, pointer.place)
    :lifted(id) => aim.end_drag(id)
    :canceled(id) => aim.cancel_drag(id)
    :arrow(direction, is_fine) => {
      place = aim.throw.aim() + direction * (if is_fine { fine_step } else { step })
      aim.line_up(aimed_at(aim.throw, place))
    }
    :space_or_enter => game.throw_stick()
    :escape | :lost_focus => {}
  }
}

pub fn draw(pen: Pen, seconds: F64) {
  if playback.is_watching and playback.replay is some(replay) {
    scene.draw_replay(pen, replay, playback.poses, playback.playhead, seconds)
  } else {
    scene.draw_aiming(
      pen, aim.throw, game.forecast, playback.replay, playback.furthest_tick, seconds,
    )
  }
}
