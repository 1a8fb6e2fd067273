import ./sample_tunes { Entry, Meant, write_tune }

fn pitches(text: Str) -> List<Int> { parse(text).notes.map(note => Int(note.pitch)) }

fn names(text: Str) -> Text { parse(text).notes.map(note => note.name).join(" ") }

fn timing(text: Str) -> Text {
  parse(text).notes.map(note => "{note.start}-{note.end}").join(" ")
}

expect pitches("C D E F G A B C'") == [0, 2, 4, 5, 7, 9, 11, 12]
expect pitches("ccgg, abc | e’") == [0, 0, 7, 7, 9, 11, 0, 16]
expect pitches("F# Bb E♭' C'#") == [6, 10, 15, 13]
expect parse("f# Bb c’").notes.map(note => note.name) == ["F♯", "B♭", "C'"]
expect pitches("  ").is_empty()

expect names("c,d,eb|f g") == "C D E♭ F G"
expect names("eb' bb-") == "E♭' B♭" and timing("eb' bb-") == "0-1 1-3"
expect names("abc") == "A B C" and names("Abc") == "A♭ C"
expect names("BB") == "B B" and names("b b") == "B B"
expect names("e'b eb-eb eB") == "E' B E B E B E B"

expect timing("C - - D . E") == "0-3 3-4 5-6"
expect timing(". C . - D") == "1-2 4-5"
expect timing("C—D…E") == timing("C--D...E")

test "any tune is read as it was meant, however it's spaced" (entries: List<Entry>) {
  (text, meant) = write_tune(entries, between: each(" ", "", ", ", " | "))
  expect parse(text).notes
      .map(note => Meant { name: note.name, pitch: note.pitch, start: note.start, end: note.end })
    == meant
}

expect parse("C H") fails Mistake.not_a_note("H")
expect parse("C #") fails Mistake.not_a_note("#")
expect parse("Cb") fails Mistake.out_of_range("C♭")
expect parse("cb") fails Mistake.out_of_range("C♭")
expect parse("cbé") fails Mistake.not_a_note("é")
expect parse("C''") fails Mistake.out_of_range("C''")
expect parse("- C") fails Mistake.nothing_to_hold

expect without_last_step("C D Bb' ") == "C D"
expect without_last_step("ccgg") == "ccg"
expect without_last_step("C - -") == "C -"
expect without_last_step("C é") == "C"
expect without_last_step("") == ""
expect without_last_step("c eb") == "c"
expect names(without_last_step("abc")) == "A B"

// Every text of up to `length` of these characters.
fn all_texts(alphabet: Str, length: Int) -> List<Text> {
  var texts: List<Text> = [""]
  if length == 0 { return texts }
  for rest in all_texts(alphabet, length - 1) {
    for char in alphabet.chars { texts.push("{char}{rest}") }
  }

  texts
}

type Reading = read(Tune) | refused(Mistake)

fn reading(text: Str) -> Reading {
  tune = parse(text) catch mistake { return :refused(mistake) }
  :read(tune)
}

// Puts a small word's notes in capitals, with a sign for each flat. It's written from README.md.
fn spelled_out(word: Str) -> Text {
  letters = word.bytes.count(byte => byte is 'a'..='z')
  for letter in "abcdefg".chars {
    if letters == 2 and word.contains("{letter}b") {
      return word.replace("{letter}b", "{letter}♭").upper_ascii()
    }
  }

  word.upper_ascii().replace("H", "h")
}

test "a word in small letters has a flat just when it's a note and a b, whatever is around it" {
  between = each(" ", ",", "|", "\t", "\u{a0}")
  for word in all_texts("abcdefgh'#-.", 4) {
    expect reading(word) == reading(spelled_out(word))
    expect reading("e{between}{word}{between}b") == reading("E {spelled_out(word)} B")
  }
}

test "Take back takes one beat off any tune, and leaves the rest as it was" {
  for text in all_texts("abcB'-., ", 5) {
    :read(before) = reading(text) else continue
    shorter = without_last_step(text)
    after = parse(shorter)
    expect after.beats == max(0, before.beats - 1) and shorter.size <= text.size
    expect after.notes == before.notes
      .filter(note => note.start < after.beats)
      .map(note => Note { ..note, end: min(note.end, after.beats) })
  }
}
