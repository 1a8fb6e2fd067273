// Reads a tune such as "C C G G A A G -". A dash holds a note for another beat, and a dot is a
// rest.
import unicode
import ./pitch { Pitch }

// `name` is the note as its writer spelled it. `start` and `end` are in beats.
pub data Note { name: Text, pitch: Pitch, start: Size, end: Size } where start < end

pub type Tune { pub readonly notes: List<Note> = [], pub readonly beats: Size = 0 }
  claim every note in @notes { note.end <= @beats }
  claim every later in 0..@notes.size {
    every earlier in 0..later { @notes[earlier].end <= @notes[later].start }
  }

pub type Mistake = not_a_note(Text) | out_of_range(Text) | nothing_to_hold

table natural(letter: Char) -> Int? {
  'C' or 'c' => 0
  'D' or 'd' => 2
  'E' or 'e' => 4
  'F' or 'f' => 5
  'G' or 'g' => 7
  'A' or 'a' => 9
  'B' or 'b' => 11
  else       => none
}

pub fn parse(text: Str) -> Tune { read_tune(with_capital_flats(chars_of(text))) }

fn chars_of(text: Str) -> List<Char> {
  var chars = List<Char>()
  for char in text.chars { chars.push(char) }
  chars
}

fn is_between_words(char: Char) -> Bool { char is ',' | '|' | ' ' | '\t' | '\u{a0}' }

// Finds the note in each word whose only letters are a small note and, straight after it, a "b".
fn small_flats(chars: [Char]) -> List<Int> {
  var found = List<Int>(), letters = List<Int>()
  for i, char in chars + [' '] {
    if unicode.is_letter(char) { letters.push(i) }
    if not is_between_words(char) { continue }
    if letters is [first, last] and chars[first..=last] is ['a'..='g', 'b'] { found.push(first) }
    letters.clear()
  }

  found
}

fn with_capital_flats(take chars: List<Char>) -> List<Char> {
  for i in small_flats(chars) { chars[i] = chars[i].upper_ascii() }
  chars
}

fn read_tune(chars: [Char]) -> Tune {
  var tune = Tune {}, unread = Deque<Char>()
  for char in chars { unread.push_back(char) }
  while unread.pop_front() is some(char) {
    if is_between_words(char) { continue }
    match char {
      '-' | '–' => tune.hold(1)
      '.' => tune.beats += 1
      // A phone's keyboard makes these out of two dashes and three dots.
      '—' => tune.hold(2)
      '…' => tune.beats += 3
      else => {
        (name, pitch) = read_note(char, edit unread)
        tune.add(name, pitch)
      }
    }
  }

  tune
}

// Takes the last note, hold or rest off a tune, even one that's written without spaces. If the tune
// can't be read, it takes one character.
pub fn without_last_step(text: Str) -> Text {
  var chars = chars_of(text)
  meant = with_capital_flats(chars)
  beats = beats_in(meant)
  while chars.pop() is not none and beats is not none {
    if beats_in(meant[..chars.size]) is some(fewer) and beats != fewer {
      // What's left of "abc" would be read as a flat, so it becomes "a b".
      for i in small_flats(chars) {
        if chars[i] == meant[i] { chars.insert(i + 1, ' ') }
      }

      break
    }
  }

  chars.map(char => "{char}").join("").trim()
}

fn beats_in(chars: [Char]) -> Size? {
  tune = read_tune(chars) catch _ { return none }
  tune.beats
}

// Reads the marks after a letter. A "b" is a flat only after a capital, so "abc" is three notes.
fn read_note(letter: Char, edit unread: Deque<Char>) -> (Text, Pitch) {
  var semitones = natural(letter) else fail Mistake.not_a_note("{letter}")
  var name = "{letter}".upper_ascii()
  while unread.pop_front() is some(char) {
    (mark, step) = match char {
      '#' | '♯' => ("♯", 1)
      '♭' => ("♭", -1)
      'b' if letter is 'A'..='G' => ("♭", -1)
      '\'' | '’' | '‘' => ("'", 12)
      else => {
        unread.push_front(char)
        break
      }
    }

    name += mark
    semitones += step
  }

  pitch = Pitch.of(semitones) else fail Mistake.out_of_range(name)
  (name, pitch)
}

fn Tune.add(edit self, name: Str, pitch: Pitch) {
  @notes.push(Note { name, pitch, start: @beats, end: @beats + 1 })
  @beats += 1
}

// Lengthens the last note, or the rest that follows it.
fn Tune.hold(edit self, beats: Size) {
  if @beats == 0 { fail Mistake.nothing_to_hold }
  last = @notes.size - 1
  if last >= 0 and @notes[last].end == @beats { @notes[last].end += beats }
  @beats += beats
}
