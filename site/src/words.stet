// How numbers and refusals are written, on the canvas and in the rest of the page.
import ./rules/garden { furthest_out, left_edge, right_edge }
import ./rules/homemade { BadLink }
import ./rules/limits { Limit, most_of, plant_gap, porch_gap }
import ./rules/stick { ticks_per_second }

pub fn signed(points: Int) -> Text {
  if points > 0 { "+{points}" } else if points < 0 { "−{-points}" } else { "0" }
}

pub fn plain_score(score: Int) -> Text {
  if score < 0 { signed(score) } else { "{score}" }
}

pub fn clock(tick: Int) -> Text { "{(F64(tick) / F64(ticks_per_second)).to_fixed(1)} s" }

pub fn describe_curve(curve: Int) -> Text {
  if curve == 0 { "Straight" } else if curve < 0 { "{-curve} left" } else { "{curve} right" }
}

pub fn describe_limit(limit: Limit) -> Text {
  match limit {
    :too_many(kind) => "A garden has at most {most_of(kind)} {kind.name}s."
    :fence =>
      "Everything must be from {left_edge} to {right_edge} across, and 0 to {furthest_out} out."
    :porch => "Everything must be at least {porch_gap} cm from the porch."
    :plant_by_plant => "Plants must be at least {plant_gap} cm apart."
    :plant_by_hedge => "Plants must be at least {plant_gap} cm from a hedge's middle line."
  }
}

pub fn describe_bad_link(problem: BadLink) -> Text {
  reason = match problem {
    :unreadable => "Its garden is cut short or unreadable."
    :breaks(limit) => "Its garden breaks a limit. {describe_limit(limit)}"
    :losing_hint => "Its hint doesn't earn three bones."
  }

  "That link couldn't be opened. {reason}"
}
