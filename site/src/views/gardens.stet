// Choosing a garden, and the panel that introduces it.
import icons { Icon }
import ../game
import ../progress
import ../rules/level { Level }
import ../rules/tour { Stop }
import ../words { plain_score }
import ./extras { Hint, Share }

pub view GardenPicker() {
  <nav aria-label="Gardens">
    for number in 1..=9 { <GardenButton stop={number}/> }
    <button
      class="plain word"
      aria-current={game.venue is :given(:wild(_))}
      data-tip="Grow a new garden"
      on.click={game.visit_wild()}
    >
      "Wild"
    </button>
    <button
      class="plain word"
      aria-current={game.venue is :draft}
      data-tip="Make a garden of your own"
      on.click={game.open_draft()}
    >
      "Make"
    </button>
  </nav>
}

view GardenButton(stop: Stop) {
  live level = tour.level_at(stop)
  live bones = progress.records.bones_in(@level.id)

  <button
    class="plain"
    aria-label="Garden {stop}, {@bones.with_noun("bone")}"
    aria-current={game.level?.id == @level.id}
    data-tip={@level.name}
    on.click={game.visit(:tour(stop))}
  >
    "{stop}"
    <span class="pips">
      for pip in 0..3 { <i class.earned={pip < @bones}></i> }
    </span>
  </button>
}

pub view Brief(level: Level) {
  <section class="brief">
    <h2>{level.name}</h2>
    <p>{level.tip}</p>
    <footer>
      <small class="best">
        if progress.records.by_garden.get(level.id) is some(best) {
          "Best {plain_score(best.score)}, {best.bones.with_noun("bone")}"
        } else {
          "Not tried yet"
        }
      </small>
      <Hint key={level.id} answer={level.answer}/>
      <Share/>
      <button
        class="small ghost"
        on.click={
          game.edit_copy()
          Window.focus("garden")
        }
      >
        <Icon name={icons.pencil}/>"Edit a copy"
      </button>
    </footer>
  </section>
}
