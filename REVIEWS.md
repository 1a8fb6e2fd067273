# Reviews

The bugs in these two reviews have since been mended, and the owner has settled their questions.
README.md says what holds today.

## 2027-01-08, a second look after "Press a note to hear it"

I found four bugs, all in changing the pegs or the tune. Each makes a change that she didn't ask for,
and the Undo button can take it back. I drove the built page in Chromium on the real clock, by mouse,
keys and emulated touch. No real phone, speaker or screen reader was used. Other fonts may move the
widths below. The program hasn't changed since the last review, so its two bugs are still open.

### Bugs

**1. On a phone or tablet, Take back moves away as she taps it, and she adds holds instead.**

- Input: on a fresh page at 390 by 844, open Cut a tune, and swipe to the foot of the page. Tap the
  middle of Take back, and go on tapping that spot once a second, ten times in all.
- Right: `C C G G A A`, since each tap takes back a beat. That's what she gets with the page scrolled 60
  pixels short of its foot.
- Seen: at the sixth tap, the piano and its buttons drop 46 pixels, and Hold is under her finger. The
  tune ends up as `C C G G A A G - F F - - - -`. It happens at 360 by 640, 412 by 915 and 768 by 1,024
  too, but not at 1,024 by 768 or on a desktop.

**2. On a phone, a tap that slips 2 pixels draws or rubs out a bunch of pegs.**

- Input: on a fresh page at 390 by 844, pick Rub out. Touch the bench 40% of the way across, slip 2
  pixels to the right, and lift, all within a tenth of a second. Or press Clear the leg, and do the same
  with Draw, in the G lane.
- Right: one peg goes, or one is added. The hints say "Tap to take one peg away" and "Tap to add one
  peg". Chromium counts that touch as a tap, and a child's finger can hardly be stiller.
- Seen: Rub out takes 7 pegs, and Draw adds 6. A slip of 1.5 pixels is enough, and one of 5 adds 14. At
  768 pixels wide, a slip of 3 adds 5.

**3. Undo and Redo by keys, in the tune's field, write tunes that she never wrote.**

- Input: press New tune, type `C D E`, and press the piano's G. Click in the field, and press Ctrl+Z and
  then Ctrl+Shift+Z. Or type `C D E`, select it all and delete it, press the piano's C and G, click in
  the field, and press Ctrl+Z.
- Right: the tune goes back to one that she had, or at least stays as it is. Outside the field, Ctrl+Z
  undoes the piano key.
- Seen: in the first case Ctrl+Z does nothing, and Ctrl+Shift+Z makes `C D E GC D EC D E`. In the second,
  Ctrl+Z makes `C GC D E`. Picking a song in place of the piano keys does the like, and so does Ctrl+Y
  after New tune.

**4. In a window about 530 to 564 pixels wide, the bench jumps while she draws, so the note is wrong.**

- Input: on a fresh page at 540 by 720, press Clear the leg. Draw a level line along the G lane, from one
  end of the leg to the other.
- Right: a row of G. At 568 pixels, a level line gives one note all the way.
- Seen: once there are 10 pegs or so, the bench drops 32 pixels under a mouse, or 44 under a finger. The
  row has 10 gaps of G, and then 990 of C' by mouse, or 1,111 of D' by finger. At 548 pixels the jump
  comes at about 100 pegs.

### For the owner to decide

- **An even hand in whole pixels wavers by a semitone each way.** README.md says only that the rounding
  "can still be heard". On a held A at half of Play's speed, on a phone 390 pixels wide, the page said
  G♯ or A♯ in 72 of 125 frames. At a quarter speed on a desktop, it did in 52 of 125. At Play's own speed
  it did in 8 on the phone, and in none on the desktop. With fractional places it always said A. Is that
  good enough for a child who plays slowly?
- **A small phone on its side is hard to scroll.** At 667 by 375 and 640 by 360, the stage and the bench
  are each taller than the screen, and only a margin of 10 or 23 pixels scrolls. A swipe up the bench
  redrew some of Twinkle, twinkle instead. Should they fit the screen's height?
- **A damaged row or tune is replaced without a word.** README.md says that such a row is set aside.
  She just finds Twinkle, twinkle in its place. Should the page tell her?

### Tried, with nothing wrong

- 40 random gestures with all four tools and zooms, with Undo and Redo after each change. The pegs
  stayed in order and apart, and Crowd and Spread kept them all. A wild scrape after each made just the
  clicks that I worked out apart from the program, 51,180 in all.
- 14 even tries, by finger and mouse, from a quarter of Play's speed to twice it. With each report
  stamped at its exact time, all earned three stars, so I didn't see the last review's stray slow mark.
- Undo after 1,100 changes, which went back just 1,000. Ctrl+Z after Clear the leg, and across panels.
- A tab that was frozen, and one brought back by the Back button, after a change in another. A browser
  killed 0.1, 0.5 and 2 seconds after a change. Damaged bests, which left the row and tune alone.
- Play at sample rates from 8,000 to 192,000, and with 1,816 pegs on a processor slowed four times.
- The bench's place from 320 to 1,290 pixels wide, with hints, excuses, a try and a result showing.
- Typing in the middle of the tune and through an input method, high contrast, and the notes' names in
  the accessibility tree.

## 2027-01-08, after "Press a note to hear it"

I found two bugs, both small. I drove the built page in Chromium by mouse, touch and keys, on the real
clock and on a stepped one. No real phone, speaker or screen reader was used.

### Bugs

**1. On a phone 320 pixels wide, the buttons jump away when the sound starts, so a second tap misses.**

- Input: on a fresh page at 320 by 640, tap Play, and 0.7 seconds later tap the same spot. Or finish a
  try at Twinkle, twinkle, wait for quiet, and tap note 3 among the marks twice, 0.6 seconds apart.
- Right: the second tap is Stop. On the note, it plays it again, for 78 clicks in all, since README.md
  says "Pressing it again starts it over".
- Seen: the buttons and all that's under them move up 53 pixels while anything sounds, and back when
  it's quiet. The tap for Stop lands on the slider, so the tune plays on, 21 semitones lower. The second
  tap on the note lands on the legend, and there are only 39 clicks. The buttons are out of place at
  rest up to 328 pixels, and not from 332. Other fonts may move that limit.

**2. After a change in another tab, what she types next can't be undone.**

- Input: open two tabs. In the first, press New tune and type `C D`. In the second, press Even. In the
  first, click in the field and type ` E F G` on the end.
- Right: Undo brings back `C D`. By README.md, another tab's change ends Undo for the changes before it,
  and this one came after. It does work if her last change in the first tab wasn't typed.
- Seen: the tune is `C D E F G`, and Undo is disabled.

### For the owner to decide

README.md names each of these gaps, but they could hurt her.

- **Replaced work can be lost for good.** After Clear the leg and a reload, the leg was bare and Undo
  was disabled. A drawing of 582 pegs that was still under the pointer at a reload was gone too. Should
  the last row, or some of Undo, outlast a reload?
- **A stall breaks a pressed note.** One frame of 80 ms put 63 ms of silence in the middle of the held
  G, though all 84 clicks came. She presses a note to hear how it should go. Is that acceptable?
- **A late sound card plays notes after they're lit.** With the card's clock held for a second while two
  notes were pressed, the next press was heard 1.03 seconds late. Should a press drop older sound?

### Tried, with nothing wrong

- Most of the ticket's cases, and the firefly's place on a desktop and a phone. The marks from 344 to
  1,280 pixels wide, with 16 notes that included sharps, flats and the upper octave.
- Every note on the leg in 25 random tunes, 191 in all, against click counts worked out apart from the
  program. The note that's named as running off.
- Pressing a note twice, during a try, as a try finishes, and at both ends of the slider.
- An even finger and mouse in Practice, from a quarter of Play's speed to twice it. Nine of ten tries
  earned three stars. The other had one slow note on the real clock, and a repeat of it didn't.
- A full leg of 1,975 pegs, drawn in one move, spread, and flicked four times for just 7,900 clicks.
- Odd tunes: only rests, a first note that runs off, 400 characters, a phone's punctuation, and emoji.
- Undo and Redo by keys, a reload straight after a cut, and a browser that refuses to save, which the
  page reports.
- 1,200 random presses, flicks, edits and frames, with no panic.
