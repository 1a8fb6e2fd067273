.bench { position: relative; width: 100%; max-width: calc(var(--tallest-picture) * var(--aspect)); margin-inline: auto }

/* A browser hands a touch that only just misses to the nearest thing that reacts to one. The verge
   reacts, so a swipe that starts beside the bench scrolls, and doesn't draw. */
.verge { position: absolute; inset: calc(var(--scroll-room) / -2) -12px }
.verge:active { cursor: default }

#bench {
  position: relative;
  display: block;
  width: 100%;
  border-radius: 14px;
  background: #15333a;
  cursor: crosshair;
  touch-action: none;
  user-select: none;
  -webkit-user-select: none;
}

.aimed-note { font-size: 12px; font-weight: 700; text-anchor: middle }
.wing-arrow { fill: var(--amber) }
.cursor { fill: #ffc65a38 }
