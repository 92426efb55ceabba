// Which plants a chase tramples, and what that's worth.
import ./chase { Chase }
import ./garden { Plant, Species }
import ./geometry { Line }

// A plant is trampled when the middle of the dog passes this close to it.
pub const paw_reach = 24.0

pub const home_points = 200

pub table points_for(species: Species) -> Int {
  :weed  => 100
  :tulip => -150
}

// `index` is the plant's position in its garden's list.
pub data Trample { index: Int, plant: Plant, tick: Int }

// The whole of each step is tested, so he can't jump a plant between two ticks.
fn crosses(chase: Chase, tick: Int, plant: Plant) -> Bool {
  claim result == passes_over(chase, tick, plant)

  step = Line { from: chase.frames[max(tick - 1, 0)].dog, to: chase.frames[tick].dog }
  step.distance_to(plant.place) <= paw_reach
}

// At the first tick he has yet to take a step, and only covers the porch.
spec fn passes_over(chase: Chase, tick: Int, plant: Plant) -> Bool {
  if not (0 <= tick < chase.frames.size) { return false }
  to = chase.frames[tick].dog
  from = if tick == 0 { to } else { chase.frames[tick - 1].dog }
  Line { from, to }.distance_to(plant.place) <= 24.0
}

spec fn is_first_crossing(chase: Chase, tick: Int, plant: Plant) -> Bool {
  passes_over(chase, tick, plant)
    and every earlier in 0..tick { not passes_over(chase, earlier, plant) }
}

spec fn is_ever_crossed(chase: Chase, plant: Plant) -> Bool {
  any tick in 0..chase.frames.size { passes_over(chase, tick, plant) }
}

// The trample is of one of the garden's plants, at the tick when he first crossed it.
spec fn is_true(chase: Chase, trample: Trample) -> Bool {
  0 <= trample.index < chase.garden.plants.size
    and identical(trample.plant, chase.garden.plants[trample.index])
    and is_first_crossing(chase, trample.tick, trample.plant)
}

fn first_crossing(chase: Chase, plant: Plant) -> Int? {
  claim (result is not none) == is_ever_crossed(chase, plant)
  claim if result is some(tick) { is_first_crossing(chase, tick, plant) }

  for tick in 0..chase.frames.size {
    if crosses(chase, tick, plant) { return tick }
  }

  none
}

// The plants that he crossed, in the order that he reached them.
pub fn trampled_by(chase: Chase) -> List<Trample> {
  // A plant is listed once if he ever crossed it, and otherwise not at all.
  claim every index, plant in chase.garden.plants {
    times_listed(result, index) == (if is_ever_crossed(chase, plant) { 1 } else { 0 })
  }

  claim every trample in result { is_true(chase, trample) }
  claim every index in 1..result.size { result[index - 1].tick <= result[index].tick }

  claim count_of(result, :weed) == count_crossed(chase, chase.garden.plants, :weed)
  claim count_of(result, :tulip) == count_crossed(chase, chase.garden.plants, :tulip)

  // However he doubles back, he can't be paid or blamed for more plants than grow there.
  claim count_of(result, :weed) <= chase.garden.count_of(:weed)
  claim count_of(result, :tulip) <= chase.garden.count_of(:tulip)

  plants = chase.garden.plants
  var tramples = List<Trample>()
  for index, plant in plants {
    invariant every trample in tramples { trample.index < index and is_true(chase, trample) }
    invariant every other in 0..plants.size {
      times_listed(tramples, other)
        == (if other < index and is_ever_crossed(chase, plants[other]) { 1 } else { 0 })
    }

    invariant count_of(tramples, :weed) == count_crossed(chase, plants[..index], :weed)
    invariant count_of(tramples, :tulip) == count_crossed(chase, plants[..index], :tulip)
    invariant count_of(tramples, :weed) <= plants[..index].count(other => other.species == :weed)
    invariant count_of(tramples, :tulip) <= plants[..index].count(other => other.species == :tulip)

    if first_crossing(chase, plant) is some(tick) { tramples.push(Trample { index, plant, tick }) }
  }

  tramples.sort_by(trample => trample.tick)
  tramples
}

spec fn count_crossed(chase: Chase, plants: [Plant], species: Species) -> Int {
  plants.count(plant => plant.species == species and is_ever_crossed(chase, plant))
}

spec fn times_listed(tramples: [Trample], index: Int) -> Int {
  tramples.count(trample => trample.index == index)
}

fn count_of(tramples: [Trample], species: Species) -> Int {
  tramples.count(trample => trample.plant.species == species)
}

// How things stand at some tick of a chase.
pub data Tally { trampled: List<Trample> = [], is_home: Bool = false }

pub fn tally_at(chase: Chase, tramples: [Trample], tick: Int) -> Tally {
  claim identical(result.trampled, tramples.filter(trample => trample.tick <= tick))
  claim result.is_home == (tick >= chase.frames.size - 1 and chase.ending() == :home)

  Tally {
    trampled: tramples.filter(trample => trample.tick <= tick),
    is_home: tick >= chase.last_tick() and chase.ending() == :home,
  }
}

pub fn final_tally(chase: Chase) -> Tally {
  // Nothing is left out at the end, even a plant that he only reaches with his last step.
  claim identical(result.trampled, trampled_by(chase))
  claim result.is_home == (chase.ending() == :home)

  tally_at(chase, trampled_by(chase), chase.last_tick())
}

pub fn Tally.count_of(self, species: Species) -> Int {
  claim result == @trampled.filter(trample => trample.plant.species == species).size

  count_of(@trampled, species)
}

pub fn Tally.score(self) -> Int {
  claim result
    == 100 * @count_of(:weed) - 150 * @count_of(:tulip) + (if @is_home { 200 } else { 0 })

  var score = if @is_home { home_points } else { 0 }
  for trample in @trampled { score += points_for(trample.plant.species) }
  score
}

pub type Bones = Int where 0 <= it <= 3

// One bone is for bringing the stick back with a weed flattened, two for all the weeds, and three
// for sparing every tulip as well.
pub fn Tally.bones(self, weeds_in_garden: Int) -> Bones {
  claim (result >= 1) == (@is_home and @count_of(:weed) >= 1)
  claim (result >= 2) == (@is_home and @count_of(:weed) >= max(weeds_in_garden, 1))
  claim (result == 3)
    == (@is_home and @count_of(:weed) >= max(weeds_in_garden, 1) and @count_of(:tulip) == 0)

  if not @is_home or @count_of(:weed) == 0 { return 0 }
  if @count_of(:weed) < weeds_in_garden { return 1 }
  if @count_of(:tulip) > 0 { 2 } else { 3 }
}

// The score and the bones go by counting a list, so this says what they mean on the lawn.
pub proof fn results_match_the_lawn(chase: Chase) {
  spec plants = chase.garden.plants
  spec is_home = chase.ending() == :home
  spec weeds = count_crossed(chase, plants, :weed)
  spec tulips = count_crossed(chase, plants, :tulip)
  spec bones = final_tally(chase).bones(chase.garden.count_of(:weed))
  claim final_tally(chase).score() == 100 * weeds - 150 * tulips + (if is_home { 200 } else { 0 })
  claim (bones >= 1) == (is_home and weeds > 0)
  claim (bones >= 2) == (bones >= 1 and not leaves_a_weed(chase))
  claim (bones == 3) == (bones >= 2 and tulips == 0)
}

spec fn leaves_a_weed(chase: Chase) -> Bool {
  any plant in chase.garden.plants { plant.species == :weed and not is_ever_crossed(chase, plant) }
}
