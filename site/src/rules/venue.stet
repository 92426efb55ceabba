// Where the player is.
import ./homemade { Homemade }
import ./level { Level }
import ./spot { Spot }

pub type Venue = given(Spot) | homemade(Homemade)

pub fn Venue.level(self) -> Level {
  match self {
    :given(spot) => spot.level()
    :homemade(made) => made.level()
  }
}

// The part of an address that names the garden.
pub fn Venue.query(self) -> Text {
  match self {
    :given(spot) => "garden={spot.level().id}"
    :homemade(made) => "homemade={made.code()}"
  }
}
