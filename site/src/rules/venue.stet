// Where the player is.
import ./homemade { Homemade }
import ./level { Level }
import ./spot { Spot }

pub type Venue = given(Spot) | homemade(Homemade) | draft

// The draft has no record and no hint, so it isn't a level.
pub fn Venue.level(self) -> Level? {
  match self {
    :given(spot) => spot.level()
    :homemade(made) => made.level()
    :draft => none
  }
}

// The part of an address that names the garden.
pub fn Venue.query(self) -> Text {
  match self {
    :given(spot) => "garden={spot.level().id}"
    :homemade(made) => "homemade={made.code()}"
    :draft => "garden=draft"
  }
}
