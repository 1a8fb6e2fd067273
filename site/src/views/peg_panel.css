input[type="range"] { width: 11rem }
.fresh { gap: 4px; margin-inline: auto }
.segmented button[aria-pressed="true"] { background: var(--primary); color: white }

/* The hint has room for all that it can say, so that the bench doesn't jump under a finger. */
.hints { display: grid }
.hints > * { grid-area: 1 / 1; margin: 0 }
[data-room-for] { visibility: hidden }
[data-room-for]::before { content: attr(data-room-for) }

@media (width < 760px) {
  .hints { min-height: 2lh; font-size: 0.82rem }
  .fresh { margin: 0 }
  .segmented button { padding-inline: 7px; font-size: 0.82rem }
}
