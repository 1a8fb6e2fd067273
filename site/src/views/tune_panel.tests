import test_tabs { BrowserTab, css, wait }
import ../rules/sample_tunes { Entry, write_tune }
import ../speaker { Speaker }
import ../steps {
  Listener, notes_on_leg, open_on_saved, open_tune_panel, played, points, slid, text_of,
}

with test_tabs, Speaker = Listener {}

test "a typed tune reaches the leg when it's cut, with the gaps of its intervals" {
  tab = open_tune_panel()
  tab.type("Your tune", "a a'")
  expect text_of(tab, "#verdict") == "It fits, and will take 131 pegs."
  expect notes_on_leg(tab) == "C C G G A A G F F E E D D C"
  tab.press("enter")
  expect text_of(tab, "#verdict") == "It’s on the leg, in 131 pegs. Now scrape it!"
  expect notes_on_leg(tab) == "A A'"

  // Forty gaps of the low A are as long as eighty of the high one.
  xs = points(tab, "#stage .pegs").map(point => point.0)
  expect xs.size == 131 and (xs[40] - xs[0]).is_near(xs[124] - xs[44], 0.02)
}

test "the page names the note that ran off, and cuts those before it" {
  tab = open_tune_panel()
  tab.type("Your tune", "C - - - D - - - E - - - F - . Bb - A")
  expect text_of(tab, "#verdict strong") == "Note 5, B♭, will run off the leg."
  tab.click("Cut the pegs")
  expect text_of(tab, "#verdict")
    == "Note 5, B♭, ran off the leg. It ends on beat 17, and there’s room for 16."
  expect text_of(tab, ".ran-off") == "B♭ A" and notes_on_leg(tab) == "C D E F"
}

type Ending = List<Entry> where it.size <= 8

test "whatever a tune ends with, the page names the first note past beat 16, if any" (
  ending: Ending,
) {
  set_time_limit(120s)
  opening = Entry { rests: 2, letter: :c, accidental: :natural, is_high: false, holds: 2 }
  (text, notes) = write_tune(List.filled(2, opening) + ending)
  tab = open_tune_panel()
  tab.store(:unsent, "fiddle-tune", "\"{text}\"")
  expect tab.texts(css(".ran-off")) == notes.filter(note => note.end > 16).map(note => note.name)
  if notes.find_where(note => note.end > 16) is some(index) {
    expect text_of(tab, "#verdict strong")
      == "Note {index + 1}, {notes[index].name}, will run off the leg."
  } else {
    expect text_of(tab, "#verdict").starts_with("It fits")
  }
}

test "a tune whose very first note runs off says so, and leaves the leg bare" {
  tab = open_tune_panel()
  tab.type("Your tune", "G ---- ---- ---- ----")
  tab.press("enter")
  expect text_of(tab, "#verdict strong") == "Note 1, G, ran off the leg."
  expect text_of(tab, "#peg-count") == "0 pegs"
}

test "a tune that can't be read is explained, and isn't cut" {
  (written, words) = each(
    ("C H", "“H” isn’t a note"),
    ("G''", "G'' is out of reach"),
    ("- C", "start with a note"),
    (" . ", "Write a few notes"),
  )
  tab = open_tune_panel()
  tab.type("Your tune", written)
  tab.press("enter")
  expect tab.has_text(css("#verdict"), words) and tab.is_disabled("Cut the pegs")
  expect notes_on_leg(tab).starts_with("C C G G")
}

test "Frère Jacques in small letters is cut as the page's own is" {
  tab = open_tune_panel()
  tab.click("Frère Jacques")
  tab.type("Your tune", "f g a f f g a f a bb c' - a bb c' -")
  expect text_of(tab, ".notes li") == "F G A F F G A F A B♭ C' A B♭ C'"
  expect text_of(tab, "#verdict") == "It’s on the leg, in 710 pegs. Now scrape it!"
}

test "a longer word in small letters has no flats" {
  tab = open_tune_panel()
  tab.type("Your tune", each("bagabbb", "b a g a bbb"))
  expect text_of(tab, ".notes li") == "B A G A B B B"
  expect text_of(tab, "#verdict") == "It fits, and will take 323 pegs."
}

test "a phone's keyboard is told to leave the tune as it's typed" {
  (name, value) = each(("autocapitalize", "none"), ("autocorrect", "off"), ("spellcheck", "false"))
  expect open_tune_panel().attribute("Your tune", name) == value
}

test "every song in the book fits" {
  tab = open_tune_panel()
  for song in Song.all {
    tab.click(song.title)
    expect tab.value("Your tune") == song.notes and tab.has_text(css("#verdict"), "It’s on the leg")
  }
}

test "cutting in the middle of a stroke stops it, and goes back to the start in silence" {
  tab = open_tune_panel()
  tab.click("Play")
  wait(1s)
  so_far = played().size
  tab.click("Ode to Joy")
  wait(1s)
  expect played().size == so_far and slid(tab) == 39
}

test "the piano writes a tune, and hums without a click" {
  tab = open_tune_panel()
  for button in ["New tune", "Take back", "A", "Hold", "Rest", "F♯'", "G", "Take back"] {
    tab.click(button)
  }

  expect tab.value("Your tune") == "A - . F♯'"
  expect Speaker.hum.calls.map(call => call.args.hertz.round()) == [440.0, 740.0, 392.0]
  tab.click("Cut the pegs")
  expect notes_on_leg(tab) == "A F♯'" and played().is_empty()
}

fn open_panel_on(tune: Str) -> BrowserTab {
  tab = open_on_saved(tune: tune)
  tab.click("Cut a tune")
  tab
}

fn says_full(tab: BrowserTab) -> Bool { tab.has_text(css("#verdict"), "The tune is full.") }

fn delete_last_character(tab: BrowserTab) {
  tab.press_in("Your tune", "end")
  tab.press("backspace")
}

test "the piano stops at 300 characters, and the page says so until the tune changes" {
  set_time_limit(120s)
  tab = open_tune_panel()
  tab.click("New tune")
  for _ in 0..150 { tab.click("C") }
  expect not says_full(tab)
  tab.click("C")
  expect tab.value("Your tune").size == 299 and tab.count(css(".notes li")) == 150
  expect says_full(tab) and tab.has_text(css("#verdict"), "Note 17, C, will run off the leg.")
  tab.click("Take back")
  expect tab.count(css(".notes li")) == 149 and not says_full(tab)
}

test "a longer tune that was saved opens whole, and can be shortened and cut" {
  saved = "C ".repeat(169) + "C"
  tab = open_panel_on(saved)
  expect tab.value("Your tune") == saved
  delete_last_character(tab)
  expect tab.count(css(".notes li")) == 169
  tab.click("Cut the pegs")
  expect notes_on_leg(tab) == "C ".repeat(15) + "C"
  expect text_of(tab, "#verdict strong") == "Note 17, C, ran off the leg."
}

type Length = Int where 294 <= it <= 305

// A tune with a sign that's one character but three bytes, and rests to make up its length.
fn long_tune(length: Int) -> Text { "E♭ C ....F-........G" + ".".repeat(length - 20) }

table Writer | label: Str | word: Str {
  low_key    | "C"        | "C"
  high_key   | "F♯'"      | "F♯'"
  hold       | "Hold"     | "-"
  rest       | "Rest"     | "."
}

type Edit = press(Writer) | take_back | delete | undo | cut
type Edits = List<Edit> where it.size <= 6

test "near the limit, a press adds all or nothing, and whatever is shown can be cut" (
  length: Length,
  edits: Edits,
) {
  set_time_limit(120s)
  tab = open_panel_on(long_tune(length))
  var earlier = List<Text>(), is_full = false
  for step in edits + [:cut] {
    before = tab.value("Your tune")
    match step {
      :press(writer) => {
        tab.click(writer.label)
        longer = "{before.trim()} {writer.word}"
        is_full = longer.char_count() > 300
        expect tab.value("Your tune") == if is_full { before } else { longer }
        if not is_full { earlier.push(before) }
      }
      :take_back | :delete => {
        if step is :delete { delete_last_character(tab) } else { tab.click("Take back") }
        expect tab.value("Your tune").size < before.size
        earlier.push(before)
      }
      :undo => {
        tab.press_in("Cut a tune", "ctrl+z")
        expect tab.value("Your tune") == (earlier.pop() else before)
      }
      :cut => {
        if notes_on_leg(tab) != "D♯ C F" { earlier.push(before) }
        tab.click("Cut the pegs")
        expect notes_on_leg(tab) == "D♯ C F"
      }
    }

    if tab.value("Your tune") != before { is_full = false }
    expect says_full(tab) == is_full and tab.has_text(css("#verdict"), "Note 4, G,")
  }
}

test "a tune of any length can be cut after it's shortened by hand" {
  tab = open_panel_on(long_tune(each(300, 301, 302, 5_000)))
  delete_last_character(tab)
  if each(true, false) { tab.click("Cut the pegs") } else { tab.press("enter") }
  expect notes_on_leg(tab) == "D♯ C F"
}

test "typing stops at 300 characters too, and can't lengthen a longer tune" {
  (length, after) = each((299, 300), (300, 300), (339, 339))
  tab = open_panel_on(long_tune(length))
  tab.press_in("Your tune", "end")
  tab.press("c")
  expect tab.value("Your tune").char_count() == after
}

test "a tune with no notes to show can be full too, until another tab changes it" {
  tab = open_panel_on(each(".", "H").repeat(299))
  tab.click("Rest")
  expect says_full(tab) and tab.is_disabled("Undo")
  tab.store(:unsent, "fiddle-tune", `"C"`)
  expect not says_full(tab)
}

test "Undo doesn't bring back the message, and a refused press leaves Redo alone" {
  tab = open_panel_on(long_tune(300))
  for button in ["C", "Take back", "Undo"] { tab.click(button) }
  expect not says_full(tab)
  tab.click("C")
  expect says_full(tab) and tab.is_enabled("Redo") and Speaker.hum.calls.size == 2
}
