import ./speaker { Speaker, WebAudio }
import ./state/player
import ./views/readout { Readout }
import ./views/stage { Stage }
import ./views/transport { Transport }
import ./views/tune_panel { TunePanel }

with Speaker = WebAudio {}

view Page() {
  <main class="light">
    <header>
      <h1>"The Grasshopper’s Fiddle"</h1>
      <p>
        "A grasshopper sings by scraping a row of tiny pegs across its wing. Drag the leg and listen."
      </p>
    </header>
    <section class="fiddle" aria-label="Play">
      <Stage/>
      <div class="console dark"><Readout/><Transport/></div>
    </section>
    if player.audio is :missing {
      <p class="alert warning" role="alert">
        "This browser can’t make sound, but you can still watch the clicks."
      </p>
    }
    <section class="workshop" aria-label="Change the pegs"><TunePanel/></section>
  </main>
}
