path { stroke-linecap: round; stroke-linejoin: round }
.body, .belly, .wing { stroke: var(--leaf-edge); stroke-width: 1.5 }
.limb, .feeler, .fine, .shin { fill: none }

.perch { fill: #3f7d45 }
.body { fill: url(#chitin) }
.belly { fill: #cfd873 }
.wing { fill: #d9c283 }
.limb { stroke: #9cc94e; stroke-width: 4 }
.limb.far { stroke: #5c9138 }
.feeler { stroke: #cfd873; stroke-width: 2 }
.fine { stroke: #3f5a24; stroke-width: 1.2 }
.shin { stroke: #d9903f; stroke-width: 4 }
.spines { stroke: #f6dfa4; stroke-width: 1.5 }
.tiny-pegs { stroke: var(--ivory); stroke-width: 2.5; stroke-dasharray: 0 4 }

/* A phone crops the stage, so the singer moves in to stay on it. */
@media (width < 700px) {
  .singer { translate: var(--phone-shift) 10px }
}
