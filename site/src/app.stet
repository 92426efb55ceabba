import icons { Icon }
import widgets/toasts
import widgets/tooltips
import ./commands
import ./game
import ./progress
import ./saved_draft
import ./sound
import ./views/controls { Controls }
import ./views/drafting { DraftBrief }
import ./views/gardens { Brief, GardenPicker }
import ./views/help { Help }
import ./views/scorecard { Scorecard }
import ./views/stage { Stage }
import ./views/timeline { Timeline }
import ./views/toolbox { Toolbox }
import ./views/unsaved_records { UnsavedRecords }

// No handler can write to the browser's storage, except by adding to the records, saving the draft
// or muting.
claim never uses Storage.set except [progress.record, saved_draft.save, sound.toggle]

view Page() {
  <div class="game" on.keydown={commands.press(event)}>
    <header>
      <hgroup>
        <h1>"Fetch for Three Heads"</h1>
        <p>"Trample weeds, spare tulips, fetch the stick."</p>
      </hgroup>
      <GardenPicker/>
      <div class="tools">
        <button
          class="icon ghost"
          aria-label="Mute"
          aria-pressed={sound.is_muted}
          data-tip="Mute"
          on.click={sound.toggle()}
        >
          <Icon name={if sound.is_muted { icons.volume_x } else { icons.volume_2 }}/>
        </button>
        <button
          class="icon ghost"
          aria-label="How to play"
          data-tip="How to play"
          on.click={commands.show_help(true)}
        >
          <Icon name={icons.circle_question_mark}/>
        </button>
      </div>
    </header>
    <main>
      <Stage/>
      if game.is_editing { <Toolbox/> }
      <aside>
        if game.level is some(level) { <Brief level={level}/> } else { <DraftBrief/> }
        <Controls/>
        <Scorecard/>
      </aside>
      if not game.is_editing { <Timeline/> }
    </main>
    if commands.shows_help { <Help/> }
    <UnsavedRecords/>
    <toasts.ToastList/>
    <tooltips.Tooltips/>
  </div>
}
