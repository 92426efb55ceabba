// The canvas that the garden is drawn on.
import browser
import ../game
import ../paint/brush { Pen }
import ../paint/plants
import ../paint/scenery
import ../rules/garden { Garden, depth, width }

// The canvas has two pixels to a centimeter, and CSS fits it to the page.
const sharpness = 2.0

fn pen_for(canvas: HTMLCanvasElement) -> Pen {
  pen = canvas.get_context("2d") else panic("this browser has no 2D canvas")
  pen.set_transform(sharpness, 0, 0, sharpness, 0, 0)
  pen
}

fn animate(canvas: HTMLCanvasElement) {
  pen = pen_for(canvas)
  loop {
    now = await Window.next_frame()
    pen.clear_rect(0, 0, width, depth)
    scenery.draw_hedges(pen, game.level.garden)
    for plant in game.level.garden.plants { plants.draw_standing(pen, plant, now / 1000.0) }
  }
}

fn describe(garden: Garden) -> Text {
  weeds = garden.count_of(:weed).with_noun("weed")
  tulips = garden.count_of(:tulip).with_noun("tulip")
  "A garden with {weeds}, {tulips} and {garden.hedges.size.with_noun("hedge")}"
}

// The grounds have a canvas of their own, behind the other, so that they're only painted once.
pub view Stage() {
  <div class="stage">
    <canvas
      key={game.level.name}
      width="1800"
      height="1280"
      aria-hidden="true"
      on.mount={scenery.draw_grounds(pen_for(element), game.level.garden)}
    ></canvas>
    <canvas
      id="garden"
      width="1800"
      height="1280"
      role="img"
      aria-label={describe(game.level.garden)}
      on.mount={await animate(element)}
    ></canvas>
  </div>
}
