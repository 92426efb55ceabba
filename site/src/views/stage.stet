// The canvas that the garden is drawn on.
import browser
import ../aim
import ../draft
import ../editor
import ../game
import ../paint/brush { Pen }
import ../paint/plan
import ../paint/scene
import ../paint/scenery
import ../playback
import ../rules/aiming { aimed_at }
import ../rules/garden { Garden, depth, porch, width }
import ../rules/geometry { Vector, at }
import ../rules/piece { nearest_peg }
import ../rules/spelling { write_pieces }
import ./verdict { Verdict }

// Gives a canvas a pixel for each of the screen's, and a pen that measures in centimeters.
fn fitted_pen(canvas: HTMLCanvasElement) -> Pen {
  pixels = (F64(canvas.client_width) * window.device_pixel_ratio).round().to_int_clamped(90, 2700)
  zoom = F64(pixels) / width
  rows = (depth * zoom).round().to_int_clamped(64, 1920)
  if canvas.width != pixels or canvas.height != rows {
    canvas.width = pixels
    canvas.height = rows
  }

  pen = canvas.get_context("2d") else panic("this browser has no 2D canvas")
  pen.set_transform(zoom, 0, 0, zoom, 0, 0)
  pen
}

fn keep_grounds_painted(canvas: HTMLCanvasElement) {
  ResizeObserver(_ => scenery.draw_grounds(fitted_pen(canvas), game.garden)).observe(canvas)
}

fn animate(canvas: HTMLCanvasElement) {
  loop {
    now = await Window.next_frame()
    pen = fitted_pen(canvas)
    pen.clear_rect(0, 0, width, depth)

    // This clock only drives what's for show, such as the wagging of the tail.
    seconds = if Window.matches_media("(prefers-reduced-motion: reduce)") {
      0.0
    } else {
      now / 1000.0
    }

    if game.is_editing {
      draw_editor(pen, seconds)
    } else if playback.is_watching and playback.replay is some(replay) {
      scene.draw_replay(pen, replay, playback.poses, playback.playhead, seconds)
    } else {
      scene.draw_aiming(
        pen, aim.throw, game.forecast, playback.replay, playback.furthest_tick, seconds,
      )
    }
  }
}

fn draw_editor(pen: Pen, seconds: F64) {
  scene.draw_editing(pen, editor.forecast, seconds)
  if editor.held is some(piece) {
    plan.draw_held(pen, piece.line(), editor.refusal is not none)
  }

  if editor.tool == :stretch { plan.draw_hedge_ends(pen, editor.forecast.garden) }
  plan.draw_cursor(pen, editor.cursor.place())
}

fn place_of(event: PointerEvent) -> Vector { at(event.x, event.y) * (width / event.width) }

// A handle can be picked up from a fingertip away, however small the garden is drawn.
fn press_pointer(event: PointerEvent) {
  if event.button != 0 { return }
  pixel = width / event.width
  if game.is_editing {
    snap = pixel * (if event.touch { 10.0 } else { 4.0 })
    editor.press(
      event.id,
      nearest_peg(place_of(event)),
      max(24.0 * pixel, editor.least_reach),
      snap,
    )
  } else {
    aim.start_drag(event.id, place_of(event), 28.0 * width / event.width)
  }
}

fn move_pointer(event: PointerEvent) {
  if game.is_editing {
    editor.move(event.id, nearest_peg(place_of(event)))
  } else {
    aim.move_drag(event.id, place_of(event))
  }
}

fn lift_pointer(event: PointerEvent) {
  if game.is_editing { editor.release(event.id) } else { aim.end_drag(event.id) }
}

fn cancel_pointer(event: PointerEvent) {
  if game.is_editing { editor.cancel(event.id) } else { aim.cancel_drag(event.id) }
}

fn press_key(event: KeyEvent) {
  if event.ctrl or event.alt or event.meta { return }
  if event.key == " " or event.key == "Enter" {
    event.prevent_default()
    if event.repeat { return }
    return if game.is_editing { editor.press_by_key() } else { game.throw_stick() }
  }

  if event.key == "Escape" { return editor.let_go() }

  direction = match event.key {
    "ArrowLeft" => at(-1, 0)
    "ArrowRight" => at(1, 0)
    "ArrowUp" => at(0, -1)
    "ArrowDown" => at(0, 1)
    else => return
  }

  event.prevent_default()
  if game.is_editing {
    return editor.nudge(direction * (if event.shift { 1.0 } else { 10.0 }))
  }

  distance = if event.shift { 2.0 } else { 10.0 }
  aim.line_up(aimed_at(aim.throw, aim.throw.aim() + direction * distance))
}

fn describe(garden: Garden) -> Text {
  weeds = garden.count_of(:weed).with_noun("weed")
  tulips = garden.count_of(:tulip).with_noun("tulip")
  "A garden with {weeds}, {tulips} and {garden.hedges.size.with_noun("hedge")}"
}

// The grounds have a canvas of their own, behind the other, so that they're seldom painted.
pub view Stage() {
  <div class="stage">
    <canvas
      key={game.level?.id else write_pieces(draft.layout.pieces)}
      aria-hidden="true"
      on.mount={keep_grounds_painted(element)}
    ></canvas>
    <canvas
      id="garden"
      role="application"
      tabindex="0"
      aria-label={describe(game.garden)}
      on.mount={await animate(element)}
      on.pointerdown={press_pointer(event)}
      on.pointermove={move_pointer(event)}
      on.pointerup={lift_pointer(event)}
      on.pointercancel={cancel_pointer(event)}
      on.keydown={press_key(event)}
      on.blur={editor.cancel(editor.keyboard)}
    ></canvas>
    <Verdict/>
    <p id="aim" class="sr-only" aria-live="polite">
      "Aiming at {aim.throw.x} across, {(porch.y - aim.throw.aim().y).to_fixed(0)} out"
    </p>
  </div>
}
