// The score, and the list of plants that it's counted from.
import ../game
import ../playback
import ../rules/score { home_points, points_for }
import ../words { clock, plain_score, signed }

pub view Scorecard() {
  live weeds = playback.tally.count_of(:weed)
  live tulips = playback.tally.count_of(:tulip)

  <section class="scorecard" aria-label="Score">
    <ul class="counts">
      <Count
        name="Weeds flattened"
        count="{@weeds} of {game.weed_count}"
        points={@weeds * points_for(:weed)}
      />
      <Count name="Tulips trampled" count="{@tulips}" points={@tulips * points_for(:tulip)}/>
      <Count
        name="Stick brought back"
        count={if playback.tally.is_home { "Yes" } else { "No" }}
        points={if playback.tally.is_home { home_points } else { 0 }}
      />
    </ul>
    <p class="total">
      <span>
        if playback.replay is none or playback.is_watching { "Score" } else { "Last throw" }
      </span>
      " "
      <b>{plain_score(playback.tally.score())}</b>
    </p>
    <ol class="crossed" aria-label="Plants crossed">
      for trample in playback.tally.trampled key trample.index {
        <li class={trample.plant.species.name}>
          "{trample.plant.species.name} {clock(trample.tick)}"
        </li>
      }
    </ol>
  </section>
}

view Count(name: Str, count: Str, points: Int) {
  <li>
    <span>{name}</span>
    " "
    <b>{count}</b>
    " "
    <span class="points" class.gain={points > 0} class.loss={points < 0}>{signed(points)}</span>
  </li>
}
