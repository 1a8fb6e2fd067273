text { font-size: 12px; font-weight: 700 }
.crowding { stroke: var(--ivory); stroke-width: 5; stroke-linecap: round }
