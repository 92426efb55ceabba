// The banner that says how a throw turned out.
import icons { Icon }
import ../game
import ../playback
import ../rules/chase { Ending }
import ../rules/score { Bones, Tally }

fn verdict_on(ending: Ending, tally: Tally, weeds_in_garden: Int) -> Text {
  missed = weeds_in_garden - tally.count_of(:weed)
  tulips = tally.count_of(:tulip)
  match ending {
    :lodged => "The stick is stuck in a hedge."
    :out_of_time => "He ran out of time."
    :lost => "He never got to the stick."
    :stranded => "He has the stick, but he's stuck on the way home."
    :home if weeds_in_garden == 0 => "Fetched, but a bone takes a weed, and there are none."
    :home if missed > 0 => "Fetched, but he missed {missed.with_noun("weed")}."
    :home if tulips > 0 =>
      "Every weed is flat, and so {if tulips == 1 { "is a tulip" } else { "are {tulips} tulips" }}."
    :home => "Good boy, good boy, good boy!"
  }
}

pub view Verdict() {
  live bones = playback.tally.bones(game.weed_count)

  <div class="verdict" role="status">
    if playback.is_at_end and playback.replay is some(replay) {
      <div>
        <BoneRow earned={@bones}/>
        <p>{verdict_on(replay.chase.ending(), playback.tally, game.weed_count)}</p>
        if @bones > 0 and game.venue is not :draft {
          <button class="small" class.primary={@bones == 3} on.click={game.visit_next()}>
            "Next garden"
          </button>
        }
      </div>
    }
  </div>
}

view BoneRow(earned: Bones) {
  <span class="bones" role="img" aria-label="{earned} of 3 bones">
    for bone in 0..3 {
      <span class.earned={bone < earned}><Icon name={icons.bone}/></span>
    }
  </span>
}
