// The panel in which a throw is set up.
import ../aim
import ../game
import ../rules/stick { Style, Throw }
import ../words { describe_curve }
import ./slider { Slider }

table about(style: Style) -> Str {
  :skim => "Stays low, and bounces off hedges."
  :toss => "Clears a hedge in mid flight."
  :lob  => "Hangs in the air, so he runs a long way under it."
}

pub view Controls() {
  <section class="controls" aria-label="Your throw">
    <div class="segmented" role="group" aria-label="Height">
      for style in Style.all {
        <button
          aria-pressed={aim.throw.style == style}
          on.click={aim.line_up(Throw { ..aim.throw, style })}
        >
          {style.label}
        </button>
      }
    </div>
    <small class="muted">{about(aim.throw.style)}</small>
    <div class="curve">
      <label for="curve">"Curve"</label>
      <Slider
        id="curve"
        min="-10"
        max="10"
        aria-valuetext={describe_curve(aim.throw.curve)}
        position={aim.throw.curve}
        on.slide={aim.line_up(Throw { ..aim.throw, curve: value })}
      />
      <span>{describe_curve(aim.throw.curve)}</span>
    </div>
    <button class="primary throw" on.click={game.throw_stick()}>"Throw"</button>
  </section>
}
