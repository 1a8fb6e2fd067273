.stars { stroke: #fff; stroke-width: 1.8; stroke-linecap: round; opacity: 0.3 }
.wing path { stroke-linecap: round; stroke-linejoin: round }
.membrane { fill: #e9d59a4d; stroke: #ecd9a0; stroke-width: 2 }
.veins { fill: none; stroke: #ecd9a0; stroke-width: 1.2; opacity: 0.65 }
.scraper { fill: none; stroke: var(--amber); stroke-width: 5 }
.caption { fill: #ecd9a0; font: italic 20px var(--font-heading) }
