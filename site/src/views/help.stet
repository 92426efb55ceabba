import widgets/dialog
import widgets/shortcuts
import ../commands
import ../game
import ../rules/garden { hedge_radius }
import ../rules/heads { Head }
import ../rules/limits { most_of, plant_gap, porch_gap }
import ../rules/score { home_points, points_for }
import ./timeline { Portrait }

table about(head: Head) -> Str {
  :dash    => "runs at the stick. He can see it over a hedge while it's high. On the way home he carries it, and doesn't pull."
  :hunch   => "runs to where it will land next, until it stops. On the way home that's your hand, which no hedge hides."
  :snuffle => "runs to each place that it has touched, in turn, and follows them back again. He's the strongest."
}

pub view Help() {
  <dialog.Dialog class="help" aria-label="How to play" on.close={commands.show_help(false)}>
    // The focus would otherwise start at Keys, and a small screen would scroll down to that.
    <h2 tabindex="-1" autofocus>"How to play"</h2>
    <p>
      "Each try is one throw. The dog moves by the sum of his three heads' pulls, and a head that can't see its cue doesn't pull."
    </p>
    <ul>
      for head in Head.all {
        <li><Portrait head={head}/><span><b>{head.label}</b> " {about(head)}"</span></li>
      }
    </ul>
    <p>
      "Drag the target to aim, and the round handle to curve. The dots are the stick's flight, and are white where it's above the hedges. "
      "Paw prints show his run until the first bounce, and shade shows what the hedges hide from him."
    </p>
    <p>
      "A weed is worth {points_for(:weed)}, a tulip costs {-points_for(:tulip)}, and bringing the stick back is worth {home_points}. "
      "If he's back, you get one bone for any weed, two for all of them, and three if he spared every tulip too."
    </p>
    <p>
      "The stick can lodge between hedges, or between a hedge and the fence. "
      "If he ends without it, and it has stopped less than {hedge_radius.to_fixed(0)} cm from a hedge's middle line, it's stuck in a hedge. "
      "Otherwise, if he isn't home at 30 seconds, he has run out of time."
    </p>
    <details>
      <summary>"Keys"</summary>
      <p>
        "While the garden has the focus, the arrows aim, Shift makes them finer, and Space throws."
      </p>
      <shortcuts.Sheet commands={commands.all}/>
    </details>
    <MakingHelp/>
    <button class="primary" on.click={commands.show_help(false)}>"Back to the garden"</button>
  </dialog.Dialog>
}

view MakingHelp() {
  <details open={game.venue is :draft}>
    <summary>"Making a garden"</summary>
    <p>
      "Make opens your draft, and “Edit a copy” replaces it with the garden that you're in. "
      "Choose a tool, and press or drag on the lawn with a mouse or a finger. "
      "Weed, Tulip and Hedge add one, Move drags one, Stretch drags either end of a hedge, and Remove takes one away. "
      "A hedge whose ends meet is a round bush. Clear empties the draft, and Undo and Redo cover everything."
    </p>
    <p>
      "The pale band is his whole route for the throw that's lined up. Switch from Edit to Try to aim it. "
      "Earn three bones to unlock Share, and that throw becomes your friend's hint. Any change but a flip locks it again."
    </p>
    <p>
      "Flip mirrors the draft and your throw, left to right. It keeps your win, as long as the mirrored hint still earns three bones."
    </p>
    <p>
      "There's room for {most_of(:hedge)} hedges, {most_of(:weed)} weeds and {most_of(:tulip)} tulips inside the fence, all at least {porch_gap} cm from the porch. "
      "A plant needs {plant_gap} cm from other plants, and from the middle line of a hedge."
    </p>
    <p>
      "By keyboard, Tab to the garden. The arrows move the cross by 10 cm, or by 1 cm with Shift, and Space uses the tool there. "
      "With Hedge, Move and Stretch, a second Space puts it down, and Escape cancels."
    </p>
    <shortcuts.Sheet commands={commands.drafting}/>
  </details>
}
