// How numbers are written, on the canvas and in the rest of the page.
import ./rules/stick { ticks_per_second }

pub fn signed(points: Int) -> Text {
  if points > 0 { "+{points}" } else if points < 0 { "−{-points}" } else { "0" }
}

pub fn plain_score(score: Int) -> Text {
  if score < 0 { signed(score) } else { "{score}" }
}

pub fn clock(tick: Int) -> Text { "{(F64(tick) / F64(ticks_per_second)).to_fixed(1)} s" }

pub fn describe_curve(curve: Int) -> Text {
  if curve == 0 { "Straight" } else if curve < 0 { "{-curve} left" } else { "{curve} right" }
}
