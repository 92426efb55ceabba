// Whether a place is far enough from a line, in whole numbers, and why that sum is right.

// Every place on the line from (0, 0) to (along_x, along_y), however finely it's divided, has a
// squared distance of `least` or more from (x, y).
pub spec fn is_far_all_along(x: Int, y: Int, along_x: Int, along_y: Int, least: Int) -> Bool {
  opaque
  every parts: Int {
    every part in 0..=parts {
      scaled_square(x, y, along_x, along_y, part, parts) >= least * parts * parts
    }
  }
}

// Pythagoras for the place `part / parts` of the way along, with each length multiplied by `parts`.
spec fn scaled_square(x: Int, y: Int, along_x: Int, along_y: Int, part: Int, parts: Int) -> Int {
  (x * parts - along_x * part) * (x * parts - along_x * part)
    + (y * parts - along_y * part) * (y * parts - along_y * part)
}

// The nearest place is one of the ends, or else the foot of the perpendicular.
pub fn is_far(x: Int, y: Int, along_x: Int, along_y: Int, least: Int) -> Bool {
  claim result == is_far_all_along(x, y, along_x, along_y, least)

  progress = x * along_x + y * along_y
  length_squared = squared(along_x, along_y)
  if progress <= 0 {
    proof start_decides(x, y, along_x, along_y, least)
    return squared(x, y) >= least
  }

  if progress >= length_squared {
    proof end_decides(x, y, along_x, along_y, least)
    return squared(x - along_x, y - along_y) >= least
  }

  aside = x * along_y - y * along_x
  proof foot_decides(x, y, along_x, along_y, least, progress, length_squared, aside)
  aside * aside >= least * length_squared
}

fn squared(x: Int, y: Int) -> Int { x * x + y * y }

proof fn start_decides(x: Int, y: Int, along_x: Int, along_y: Int, least: Int) {
  require x * along_x + y * along_y <= 0
  claim is_far_all_along(x, y, along_x, along_y, least) == (x * x + y * y >= least)

  prove scaled_square(x, y, along_x, along_y, 0, 1) == x * x + y * y
}

proof fn end_decides(x: Int, y: Int, along_x: Int, along_y: Int, least: Int) {
  require x * along_x + y * along_y >= along_x * along_x + along_y * along_y

  spec at_end = (x - along_x) * (x - along_x) + (y - along_y) * (y - along_y)
  claim is_far_all_along(x, y, along_x, along_y, least) == (at_end >= least)

  prove scaled_square(x, y, along_x, along_y, 1, 1) == at_end
  prove every parts: Int {
    every part in 0..=parts {
      if at_end >= least {
        scaled_square(x, y, along_x, along_y, part, parts) >= least * parts * parts
      }
    }
  } by {
    mul_nonnegative(
      x * along_x + y * along_y - along_x * along_x - along_y * along_y,
      (parts - part) * parts,
    )
    mul_nonnegative(along_x * along_x + along_y * along_y, (parts - part) * (parts - part))
  }
}

proof fn foot_decides(
  x: Int,
  y: Int,
  along_x: Int,
  along_y: Int,
  least: Int,
  progress: Int,
  length_squared: Int,
  aside: Int,
) {
  require progress == x * along_x + y * along_y and aside == x * along_y - y * along_x
  require length_squared == along_x * along_x + along_y * along_y and 0 < progress < length_squared
  claim is_far_all_along(x, y, along_x, along_y, least) == (aside * aside >= least * length_squared)

  prove scaled_square(x, y, along_x, along_y, progress, length_squared)
    == aside * aside * length_squared
  prove every parts: Int {
    every part in 0..=parts {
      if aside * aside >= least * length_squared {
        scaled_square(x, y, along_x, along_y, part, parts) >= least * parts * parts
      }
    }
  } by {
    prove scaled_square(x, y, along_x, along_y, part, parts) * length_squared
      == aside * aside * parts * parts
        + (progress * parts - length_squared * part) * (progress * parts - length_squared * part)
    mul_monotonic(least * length_squared, aside * aside, parts * parts)
    prove scaled_square(x, y, along_x, along_y, part, parts) * length_squared
      >= least * parts * parts * length_squared
  }
}

// A gap is the same in a mirror, and from the line's other end.
pub proof fn is_same_mirrored(x: Int, y: Int, along_x: Int, along_y: Int, least: Int) {
  require is_far_all_along(x, y, along_x, along_y, least)
  claim is_far_all_along(-x, y, -along_x, along_y, least)
  claim is_far_all_along(along_x - x, y - along_y, along_x, -along_y, least)

  prove every parts: Int {
    every part in 0..=parts {
      scaled_square(along_x - x, y - along_y, along_x, -along_y, part, parts)
        >= least * parts * parts
    }
  } by {
    prove scaled_square(along_x - x, y - along_y, along_x, -along_y, part, parts)
      == scaled_square(x, y, along_x, along_y, parts - part, parts)
  }
}
