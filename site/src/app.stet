import icons { Icon }
import widgets/shortcuts
import widgets/tabs
import ./rules/bests { Bests }
import ./rules/bow { Bow }
import ./speaker { Speaker, WebAudio }
import ./state/player
import ./state/practice
import ./state/toolbox
import ./state/workshop { Step }
import ./views/coach { Coach }
import ./views/foot
import ./views/peg_panel { PegPanel }
import ./views/readout { Readout }
import ./views/stage { Stage }
import ./views/transport { Transport }
import ./views/tune_panel { TunePanel }

with Speaker = WebAudio {}

// A click with no peg, or a peg that's passed in silence, would break the page's first rule. So no
// other code may play clicks, or move or lift the leg.
claim never uses Speaker.play except [player.advance]
claim never uses Bow.follow except [player.advance]
claim never uses Bow.glide except [player.advance]

claim never uses Bow.lift except [
  player.rewind,
  player.play_or_stop,
  player.play_solo,
  player.start_practice,
]

// Marks and bests come only from clicks that were played, after Practice had lifted the leg.
claim never uses practice.hear except [player.advance]
claim never uses practice.begin_try except [player.start_practice]
claim never uses Bests.record except [practice.hear]

const commands = [
  shortcuts.Command { id: Step.undo, label: "Undo", keys: "mod+z" },
  shortcuts.Command { id: Step.redo, label: "Redo", keys: "mod+shift+z" },
  shortcuts.Command { id: Step.redo, label: "Redo", keys: "mod+y" },
]

view Page() {
  var keys = shortcuts.Listener()

  // The listener would leave these keys to a field, whose own undo knows only what was typed.
  fn press_key(event: KeyEvent) {
    as_outside = KeyEvent { ..event, in_text_field: false }
    if @keys.press(as_outside, commands) is some(step) { take_step(step) }
  }

  <main class="light" style.min-height="{foot.least_height}px" on.keydown={press_key(event)}>
    <header>
      <h1>"The Grasshopper’s Fiddle"</h1>
      <div class="intro">
        <p>
          "A grasshopper sings by scraping a row of tiny pegs across its wing. Drag the leg and listen."
        </p>
        if player.audio is :missing {
          <p class="alert warning" role="alert">
            "This browser can’t make sound, but you can still watch the clicks."
          </p>
        }
      </div>
    </header>
    <section class="fiddle" aria-label="Play">
      <Stage/>
      <div class="console dark"><Readout/><Transport/></div>
      <Coach/>
    </section>
    <Workshop/>
  </main>
}

table Panel | title: Str {
  pegs      | "Draw the pegs"
  tune      | "Cut a tune"
}

var panel = Panel.pegs

// A step that changes the tune shows it, or Undo would seem to have done nothing.
fn take_step(step: Step) {
  before = copy workshop.tune
  workshop.take_step(step)
  if workshop.tune != before { @panel = :tune }
}

view Workshop() {
  <section class="workshop" aria-label="Change the pegs">
    <header class="row">
      <tabs.Tabs
        id="panels"
        aria-label="Ways to change the pegs"
        items={Panel.all}
        selected={@panel}
        on.select={
          toolbox.finish()
          @panel = value
        }
      >
        view label(item) { {item.title} }
      </tabs.Tabs>
      <div class="row end">
        <span id="peg-count" class="muted">{workshop.row.pegs.size.with_noun("peg", "pegs")}</span>
        <button class="ghost" disabled={not workshop.can_undo} on.click={take_step(:undo)}>
          <Icon name={icons.undo_2}/>
          "Undo"
        </button>
        <button class="ghost" disabled={not workshop.can_redo} on.click={take_step(:redo)}>
          <Icon name={icons.redo_2}/>
          "Redo"
        </button>
      </div>
    </header>
    <tabs.Panel id="panels">
      match @panel {
        :pegs => <PegPanel/>
        :tune => <TunePanel/>
      }
    </tabs.Panel>
  </section>
}
