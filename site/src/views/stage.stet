// The garden on the page. Its input and its picture belong to one of two modes.
import browser
import ../aim
import ../draft
import ../game
import ../paint/canvas { fitted_pen, wiped }
import ../paint/scenery
import ../rules/garden { Garden, porch }
import ../rules/spelling { write_pieces }
import ./edit_mode
import ./input { Input, pointer_of, take_key }
import ./throw_mode
import ./verdict { Verdict }

fn handle(heard: Input) {
  if game.is_editing { edit_mode.handle(heard) } else { throw_mode.handle(heard) }
}

fn animate(canvas: HTMLCanvasElement) {
  loop {
    now = await Window.next_frame()

    // This clock only drives what's for show, such as the wagging of the tail.
    is_still = Window.matches_media("(prefers-reduced-motion: reduce)")
    (pen, seconds) = (wiped(canvas), if is_still { 0.0 } else { now / 1000.0 })
    if game.is_editing { edit_mode.draw(pen, seconds) } else { throw_mode.draw(pen, seconds) }
  }
}

fn keep_grounds_painted(canvas: HTMLCanvasElement) {
  ResizeObserver(_ => scenery.draw_grounds(fitted_pen(canvas), game.garden)).observe(canvas)
}

fn describe(garden: Garden) -> Text {
  weeds = garden.count_of(:weed).with_noun("weed")
  tulips = garden.count_of(:tulip).with_noun("tulip")
  "A garden with {weeds}, {tulips} and {garden.hedges.size.with_noun("hedge")}"
}

// The grounds have a canvas of their own, behind the other, so that they're seldom painted.
pub view Stage() {
  <div class="stage">
    <canvas
      key={game.level?.id else write_pieces(draft.layout.pieces)}
      aria-hidden="true"
      on.mount={keep_grounds_painted(element)}
    ></canvas>
    <canvas
      id="garden"
      role="application"
      tabindex="0"
      aria-label={describe(game.garden)}
      on.mount={await animate(element)}
      on.pointerdown={if event.button == 0 { handle(:pressed(pointer_of(event))) }}
      on.pointermove={handle(:moved(pointer_of(event)))}
      on.pointerup={handle(:lifted(event.id))}
      on.pointercancel={handle(:canceled(event.id))}
      on.keydown={if take_key(event) is some(key) { handle(key) }}
      on.blur={handle(:lost_focus)}
    ></canvas>
    <Verdict/>
    <p id="aim" class="sr-only" aria-live="polite">
      "Aiming at {aim.throw.x} across, {(porch.y - aim.throw.aim().y).to_fixed(0)} out"
    </p>
  </div>
}
