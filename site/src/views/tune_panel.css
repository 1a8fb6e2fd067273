.writing { display: flex; flex-flow: row wrap; gap: 10px; max-width: none }
.writing input { flex: 100 1 18rem; width: auto; min-height: 44px; font-size: 1.15rem; font-weight: 600; word-spacing: 0.15em }
.writing button { flex: 1 0 auto; min-height: 44px }

.preview { display: flex; flex-wrap: wrap; align-items: center; gap: 12px 16px; min-height: 46px }
#verdict { margin: 0 }

/* A full tune's notes would push the message off the screen. */
#verdict.full { order: -1 }

.notes { display: flex; flex-wrap: wrap; gap: 4px; margin: 0; padding: 0; list-style: none; counter-reset: note }
.notes li { margin: 0; counter-increment: note }
.face { min-width: 32px; padding: 3px 4px; border: 2px solid transparent; border-radius: 8px; color: #17251a; font-weight: 700; line-height: 1.2; text-align: center }
.face::after { content: counter(note); display: block; font-size: 0.68rem; font-weight: 400 }
.notes li.ran-off { border: 2px dashed; color: #b3261e; rotate: 12deg; translate: 4px 5px }

/* The help keeps its room, so that the line under it doesn't jump at a piano key. */
#note-help { font-weight: 600 }
.unseen { visibility: hidden }
