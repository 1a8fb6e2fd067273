input[type="range"] { width: 11rem }
.fresh { gap: 4px; margin-inline: auto }
.segmented button[aria-pressed="true"] { background: var(--primary); color: white }

/* The hint keeps its height, so that the bench doesn't jump under a finger. */
@media (width < 760px) {
  #hint { min-height: 2lh; font-size: 0.82rem }
  .fresh { margin: 0 }
  .segmented button { padding-inline: 7px; font-size: 0.82rem }
}
