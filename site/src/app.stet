import widgets/toasts
import widgets/tooltips
import ./views/controls { Controls }
import ./views/gardens { Brief, GardenPicker }
import ./views/scorecard { Scorecard }
import ./views/stage { Stage }
import ./views/timeline { Timeline }

view Page() {
  <div class="game">
    <header>
      <h1>"Fetch for Three Heads"</h1>
      <GardenPicker/>
    </header>
    <main>
      <Stage/>
      <aside>
        <Brief/>
        <Controls/>
        <Scorecard/>
      </aside>
      <Timeline/>
    </main>
    <toasts.ToastList/>
    <tooltips.Tooltips/>
  </div>
}
