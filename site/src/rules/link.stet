// How a throw is written in a link, as in "380_120_-8_toss".
import ./stick { AimX, AimY, Curve, Style, Throw }

pub fn write_throw(throw: Throw) -> Text { "{throw.x}_{throw.y}_{throw.curve}_{throw.style.name}" }

pub fn parse_throw(text: Str) -> Throw? {
  [x, y, curve, style] = text.split('_').list() else return none
  Throw {
    x: try AimX.of(try x.to_int()),
    y: try AimY.of(try y.to_int()),
    curve: try Curve.of(try curve.to_int()),
    style: try Style.from_name(style),
  }
}

pub proof fn reads_back(throw: Throw) { claim parse_throw(write_throw(throw)) == throw }
