// The nine gardens that were laid out by hand. Each of the first few teaches one thing.
import math { tau }
import ./garden { Garden, Plant }
import ./geometry { Line, Vector, at, polar }
import ./level { Level }
import ./stick { Throw }

pub type Stop = Int where 1 <= it <= 9

pub fn level_at(stop: Stop) -> Level {
  match stop {
    1 => first_fetch()
    2 => difference_of_opinion()
    3 => follow_the_nose()
    4 => blind_side()
    5 => topiary()
    6 => garden_gate()
    7 => three_minds()
    8 => long_way_round()
    else => persephones_border()
  }
}

fn first_fetch() -> Level {
  Level {
    id: "1",
    name: "First Fetch",
    tip: "Drag the target just past the weeds, and throw. On a straight throw the heads agree.",
    garden: Garden {
      plants: weeds([at(530, 421), at(588, 336), at(645, 251)])
        + ring(at(260, 290), 62, 9)
        + ring(at(260, 290), 24, 3)
        + row(at(790, 290), at(690, 450), 5),
    },
    answer: Throw { x: 680, y: 200 },
  }
}

fn difference_of_opinion() -> Level {
  Level {
    id: "2",
    name: "A Difference of Opinion",
    tip: "Curve the throw. Dash swings out after the stick, Hunch cuts the corner, and the dog runs between them.",
    garden: Garden {
      plants: weeds([at(492, 395), at(465, 305), at(380, 215), at(250, 163)])
        + ring(at(270, 330), 44, 7)
        + row(at(590, 270), at(610, 450), 5)
        + row(at(660, 265), at(680, 445), 5),
    },
    answer: Throw { x: 400, y: 190, curve: 8 },
  }
}

fn follow_the_nose() -> Level {
  Level {
    id: "3",
    name: "Follow the Nose",
    tip: "Snuffle visits each bounce, going out and coming back. Put the first one on the corner, and skim the rest.",
    garden: Garden {
      plants: weeds([at(590, 512), at(695, 390), at(720, 265), at(742, 165)])
        + ring(at(570, 300), 58, 9)
        + ring(at(570, 300), 20, 3)
        + row(at(820, 250), at(810, 450), 5)
        + ring(at(220, 260), 44, 7),
    },
    answer: Throw { x: 720, y: 400, curve: 6, style: :skim },
  }
}

fn blind_side() -> Level {
  Level {
    id: "4",
    name: "The Blind Side",
    tip: "Lob it wide. Once the hedge hides the landing from Hunch, Dash steers alone, right round the far end.",
    garden: Garden {
      hedges: [hedge(420, 330, 500, 380)],
      plants: weeds([at(516, 446), at(468, 312), at(355, 242), at(235, 213), at(395, 381)])
        + [tulip(at(460, 435))]
        + ring(at(250, 370), 44, 7)
        + row(at(520, 200), at(680, 320), 6),
    },
    answer: Throw { x: 360, y: 220, curve: 9, style: :lob },
  }
}

fn topiary() -> Level {
  Level {
    id: "5",
    name: "Topiary",
    tip: "Even a small bush blinks a head out for a moment. He needn't pass it on the same side both ways.",
    garden: Garden {
      hedges: [bush(450, 380), bush(290, 290), bush(610, 290), bush(450, 190)],
      plants: weeds([at(462, 442), at(528, 352), at(596, 243), at(690, 168), at(570, 410)])
        + ring(at(450, 285), 28, 5)
        + ring(at(290, 290), 58, 8)
        + row(at(720, 300), at(680, 440), 4),
    },
    answer: Throw { x: 700, y: 160, curve: -4 },
  }
}

fn garden_gate() -> Level {
  Level {
    id: "6",
    name: "The Garden Gate",
    tip: "Hunch can see through the gate until Dash drags him out of line. Swing wide, and land it deep.",
    garden: Garden {
      hedges: [hedge(130, 330, 340, 330), hedge(540, 330, 770, 330)],
      plants: weeds([at(505, 451), at(478, 268), at(405, 130), at(270, 125), at(442, 390)])
        + row(at(160, 255), at(340, 255), 5)
        + row(at(570, 255), at(750, 255), 5)
        + row(at(200, 420), at(360, 420), 4)
        + row(at(620, 430), at(780, 430), 4),
    },
    answer: Throw { x: 440, y: 100, curve: 9, style: :lob },
  }
}

fn three_minds() -> Level {
  Level {
    id: "7",
    name: "In Three Minds",
    tip: "Let Dash have his way first, then Hunch, then Snuffle. The replay shows where each takes over.",
    garden: Garden {
      hedges: [hedge(250, 420, 330, 340), hedge(570, 340, 650, 420), hedge(390, 210, 510, 210)],
      plants: weeds([at(368, 425), at(440, 326), at(546, 175), at(680, 112), at(495, 390)])
        + [tulip(at(432, 420))]
        + ring(at(270, 220), 44, 7)
        + ring(at(680, 260), 44, 7)
        + row(at(380, 110), at(470, 110), 3),
    },
    answer: Throw { x: 520, y: 140, curve: -9, style: :lob },
  }
}

fn long_way_round() -> Level {
  Level {
    id: "8",
    name: "The Long Way Round",
    tip: "The fence bounces the stick too. Go up one side of the hedge, and come home down the other.",
    garden: Garden {
      hedges: [hedge(450, 200, 450, 400), hedge(180, 220, 260, 160)],
      plants: weeds([at(354, 350), at(385, 200), at(560, 165), at(700, 205), at(492, 300)])
        + ring(at(640, 370), 56, 9)
        + ring(at(640, 370), 20, 3)
        + row(at(260, 310), at(280, 470), 5),
    },
    answer: Throw { x: 380, y: 120, curve: -8 },
  }
}

fn persephones_border() -> Level {
  Level {
    id: "9",
    name: "Persephone's Border",
    tip: "She's very fond of these tulips. Everything that you've learned will be needed.",
    garden: Garden {
      hedges: [
        hedge(300, 230, 300, 400), hedge(450, 150, 450, 300), hedge(600, 250, 600, 420),
        bush(730, 170),
      ],
      plants: weeds([at(495, 440), at(398, 288), at(262, 168), at(262, 340), at(345, 467)])
        + ring(at(400, 405), 22, 3)
        + row(at(170, 240), at(170, 440), 6)
        + ring(at(730, 170), 58, 8)
        + row(at(528, 170), at(528, 290), 4)
        + row(at(690, 320), at(690, 440), 4),
    },
    answer: Throw { x: 220, y: 110, curve: 9, style: :lob },
  }
}

fn hedge(from_x: F64, from_y: F64, to_x: F64, to_y: F64) -> Line {
  Line { from: at(from_x, from_y), to: at(to_x, to_y) }
}

fn bush(x: F64, y: F64) -> Line { hedge(x, y, x, y) }

fn weeds(places: [Vector]) -> List<Plant> { places.map(place => Plant { species: :weed, place }) }

fn tulip(place: Vector) -> Plant { Plant { species: :tulip, place } }

fn row(from: Vector, to: Vector, count: Size) -> List<Plant> {
  List.filled_by(count, index => tulip(from + (to - from) * (F64(index) / F64(count - 1))))
}

fn ring(middle: Vector, radius: F64, count: Size) -> List<Plant> {
  List.filled_by(count, index => tulip(middle + polar(radius, tau * F64(index) / F64(count))))
}
