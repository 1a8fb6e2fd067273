import widgets/tabs
import ./speaker { Speaker, WebAudio }
import ./state/player
import ./state/workshop
import ./views/peg_panel { PegPanel }
import ./views/readout { Readout }
import ./views/stage { Stage }
import ./views/transport { Transport }
import ./views/tune_panel { TunePanel }

with Speaker = WebAudio {}

view Page() {
  <main class="light">
    <header>
      <h1>"The Grasshopper’s Fiddle"</h1>
      <p>
        "A grasshopper sings by scraping a row of tiny pegs across its wing. Drag the leg and listen."
      </p>
    </header>
    <section class="fiddle" aria-label="Play">
      <Stage/>
      <div class="console dark"><Readout/><Transport/></div>
    </section>
    if player.audio is :missing {
      <p class="alert warning" role="alert">
        "This browser can’t make sound, but you can still watch the clicks."
      </p>
    }
    <Workshop/>
  </main>
}

table Panel | title: Str {
  pegs      | "Draw the pegs"
  tune      | "Cut a tune"
}

view Workshop() {
  var panel = Panel.pegs

  <section class="workshop" aria-label="Change the pegs">
    <header class="row">
      <tabs.Tabs
        id="panels"
        aria-label="Ways to change the pegs"
        items={Panel.all}
        selected={@panel}
        on.select={@panel = value}
      >
        view label(item) { {item.title} }
      </tabs.Tabs>
      <div class="row end">
        <span id="peg-count" class="muted">{workshop.row.pegs.size.with_noun("peg", "pegs")}</span>
      </div>
    </header>
    <tabs.Panel id="panels">
      match @panel {
        :pegs => <PegPanel/>
        :tune => <TunePanel/>
      }
    </tabs.Panel>
  </section>
}
