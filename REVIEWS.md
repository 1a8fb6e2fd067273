# Reviews

## 2027-01-08, after "Press a note to hear it"

I found two bugs, both small. I drove the built page in Chromium by mouse, touch and keys, on the real
clock and on a stepped one. No real phone, speaker or screen reader was used.

### Bugs

**1. On a phone 320 pixels wide, the buttons jump away when the sound starts, so a second tap misses.**

- Input: on a fresh page at 320 by 640, tap Play, and 0.7 seconds later tap the same spot. Or finish a
  try at Twinkle, twinkle, wait for quiet, and tap note 3 among the marks twice, 0.6 seconds apart.
- Right: the second tap is Stop. On the note, it plays it again, for 78 clicks in all, since README.md
  says "Pressing it again starts it over".
- Seen: the buttons and all that's under them move up 53 pixels while anything sounds, and back when
  it's quiet. The tap for Stop lands on the slider, so the tune plays on, 21 semitones lower. The second
  tap on the note lands on the legend, and there are only 39 clicks. The buttons are out of place at
  rest up to 328 pixels, and not from 332. Other fonts may move that limit.

**2. After a change in another tab, what she types next can't be undone.**

- Input: open two tabs. In the first, press New tune and type `C D`. In the second, press Even. In the
  first, click in the field and type ` E F G` on the end.
- Right: Undo brings back `C D`. By README.md, another tab's change ends Undo for the changes before it,
  and this one came after. It does work if her last change in the first tab wasn't typed.
- Seen: the tune is `C D E F G`, and Undo is disabled.

### For the owner to decide

README.md names each of these gaps, but they could hurt her.

- **Replaced work can be lost for good.** After Clear the leg and a reload, the leg was bare and Undo
  was disabled. A drawing of 582 pegs that was still under the pointer at a reload was gone too. Should
  the last row, or some of Undo, outlast a reload?
- **A stall breaks a pressed note.** One frame of 80 ms put 63 ms of silence in the middle of the held
  G, though all 84 clicks came. She presses a note to hear how it should go. Is that acceptable?
- **A late sound card plays notes after they're lit.** With the card's clock held for a second while two
  notes were pressed, the next press was heard 1.03 seconds late. Should a press drop older sound?

### Tried, with nothing wrong

- Most of the ticket's cases, and the firefly's place on a desktop and a phone. The marks from 344 to
  1,280 pixels wide, with 16 notes that included sharps, flats and the upper octave.
- Every note on the leg in 25 random tunes, 191 in all, against click counts worked out apart from the
  program. The note that's named as running off.
- Pressing a note twice, during a try, as a try finishes, and at both ends of the slider.
- An even finger and mouse in Practice, from a quarter of Play's speed to twice it. Nine of ten tries
  earned three stars. The other had one slow note on the real clock, and a repeat of it didn't.
- A full leg of 1,975 pegs, drawn in one move, spread, and flicked four times for just 7,900 clicks.
- Odd tunes: only rests, a first note that runs off, 400 characters, a phone's punctuation, and emoji.
- Undo and Redo by keys, a reload straight after a cut, and a browser that refuses to save, which the
  page reports.
- 1,200 random presses, flicks, edits and frames, with no panic.
