// The canvas that the garden is drawn on.
import browser
import ../game
import ../paint/aim
import ../paint/brush { Pen }
import ../paint/plants
import ../paint/scenery
import ../rules/aiming { aimed_at }
import ../rules/garden { Garden, depth, porch, width }
import ../rules/geometry { Vector, at }

// The canvas has two pixels to a centimeter, and CSS fits it to the page.
const sharpness = 2.0

fn pen_for(canvas: HTMLCanvasElement) -> Pen {
  pen = canvas.get_context("2d") else panic("this browser has no 2D canvas")
  pen.set_transform(sharpness, 0, 0, sharpness, 0, 0)
  pen
}

fn animate(canvas: HTMLCanvasElement) {
  pen = pen_for(canvas)
  loop {
    now = await Window.next_frame()
    pen.clear_rect(0, 0, width, depth)
    scenery.draw_hedges(pen, game.level.garden)
    for plant in game.level.garden.plants { plants.draw_standing(pen, plant, now / 1000.0) }
    aim.draw_flight(pen, game.forecast.flight)
    aim.draw_handles(pen, game.throw, now / 1000.0)
  }
}

fn place_of(event: PointerEvent) -> Vector { at(event.x, event.y) * (width / event.width) }

fn press_key(event: KeyEvent) {
  if event.ctrl or event.alt or event.meta { return }
  direction = match event.key {
    "ArrowLeft" => at(-1, 0)
    "ArrowRight" => at(1, 0)
    "ArrowUp" => at(0, -1)
    "ArrowDown" => at(0, 1)
    else => return
  }

  event.prevent_default()
  distance = if event.shift { 2.0 } else { 10.0 }
  game.aim(aimed_at(game.throw, game.throw.aim() + direction * distance))
}

fn describe(garden: Garden) -> Text {
  weeds = garden.count_of(:weed).with_noun("weed")
  tulips = garden.count_of(:tulip).with_noun("tulip")
  "A garden with {weeds}, {tulips} and {garden.hedges.size.with_noun("hedge")}"
}

// The grounds have a canvas of their own, behind the other, so that they're only painted once.
pub view Stage() {
  <div class="stage">
    <canvas
      key={game.level.name}
      width="1800"
      height="1280"
      aria-hidden="true"
      on.mount={scenery.draw_grounds(pen_for(element), game.level.garden)}
    ></canvas>
    <canvas
      id="garden"
      width="1800"
      height="1280"
      role="application"
      tabindex="0"
      aria-label={describe(game.level.garden)}
      on.mount={await animate(element)}
      on.pointerdown={if event.button == 0 { game.start_drag(event.id, place_of(event)) }}
      on.pointermove={game.move_drag(event.id, place_of(event))}
      on.pointerup={game.end_drag(event.id)}
      on.pointercancel={game.cancel_drag()}
      on.keydown={press_key(event)}
    ></canvas>
    <p id="aim" class="sr-only" aria-live="polite">
      "Aiming at {game.throw.x} across, {(porch.y - game.throw.aim().y).to_fixed(0)} out"
    </p>
  </div>
}
