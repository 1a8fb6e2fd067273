.beam { fill: #fff4cf1a }
.spot { fill: none; stroke: var(--ivory); stroke-width: 1.5 }
.big-pegs { stroke: var(--ivory); stroke-width: 5; stroke-linecap: round }
.membrane { fill: #e9d59a4d; stroke: #ecd9a0; stroke-width: 1.5 }
.vein { fill: var(--amber) }
.spark { stroke: var(--amber); stroke-width: 3; stroke-linecap: round }
.rim { fill: none; stroke: #c9973f; stroke-width: 7 }
.glint { fill: none; stroke: #ffffff55; stroke-width: 5; stroke-linecap: round }
