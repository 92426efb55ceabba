import ./game
import ./views/controls { Controls }
import ./views/scorecard { Scorecard }
import ./views/stage { Stage }
import ./views/timeline { Timeline }

view Page() {
  <div class="game">
    <header>
      <h1>"Fetch for Three Heads"</h1>
    </header>
    <main>
      <Stage/>
      <aside>
        <section class="brief">
          <h2>{game.level.name}</h2>
          <p>{game.level.tip}</p>
        </section>
        <Controls/>
        <Scorecard/>
      </aside>
      <Timeline/>
    </main>
  </div>
}
