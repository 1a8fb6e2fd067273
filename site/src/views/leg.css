.thigh { fill: url(#chitin); stroke: var(--leaf-edge); stroke-width: 2.5 }
.herringbone { fill: none; stroke: #3f7429; stroke-width: 2.5; stroke-linecap: round; opacity: 0.5 }
.knee { fill: #4b3a1c }
.ridge { stroke: #4b3a1c; stroke-width: 4; stroke-linecap: round }
.pegs, .stout-pegs { stroke: var(--ivory); stroke-linecap: round }
.note-name { fill: #17251a; font-size: 16px; font-weight: 700; text-anchor: middle }
.shin { fill: #d9903f; stroke: #6d3f18; stroke-width: 2; stroke-linejoin: round }
.spines { fill: #f6dfa4; stroke-width: 1.2 }
