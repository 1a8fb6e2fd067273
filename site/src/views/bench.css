#bench {
  display: block;
  width: 100%;
  border-radius: 14px;
  background: #15333a;
  cursor: crosshair;
  touch-action: none;
  user-select: none;
  -webkit-user-select: none;
}

text { font-size: 12px; font-weight: 700 }
.aimed-note { text-anchor: middle }
.crowding { stroke: var(--ivory); stroke-width: 5; stroke-linecap: round }
.wing-mark { fill: var(--amber) }
.cursor { fill: #ffc65a38 }
