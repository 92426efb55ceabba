// Choosing a garden, and the panel that introduces it.
import ../game
import ../progress
import ../rules/tour { Stop }
import ../words { plain_score }
import ./extras { Hint, Share }

pub view GardenPicker() {
  <nav aria-label="Gardens">
    for number in 1..=9 { <GardenButton stop={number}/> }
    <button
      class="plain wild"
      aria-current={game.venue is :given(:wild(_))}
      data-tip="Grow a new garden"
      on.click={game.visit_wild()}
    >
      "Wild"
    </button>
  </nav>
}

view GardenButton(stop: Stop) {
  live level = tour.level_at(stop)
  live bones = progress.records.bones_in(@level.id)

  <button
    class="plain"
    aria-label="Garden {stop}, {@bones.with_noun("bone")}"
    aria-current={game.level.id == @level.id}
    data-tip={@level.name}
    on.click={game.visit(:tour(stop))}
  >
    "{stop}"
    <span class="pips">
      for pip in 0..3 { <i class.earned={pip < @bones}></i> }
    </span>
  </button>
}

pub view Brief() {
  <section class="brief">
    <h2>{game.level.name}</h2>
    <p>{game.level.tip}</p>
    <footer>
      <small class="best">
        if progress.records.by_garden.get(game.level.id) is some(best) {
          "Best {plain_score(best.score)}, {best.bones.with_noun("bone")}"
        } else {
          "Not tried yet"
        }
      </small>
      <Hint key={game.level.id}/>
      <Share/>
    </footer>
  </section>
}
