/* The firefly keeps above the pegs, where it hides no name and a finger doesn't cover it. */
.guide { position: absolute; bottom: 36%; width: 68px; translate: -50% 0; pointer-events: none }

.firefly { display: block; width: 100% }
.night { fill: var(--night); opacity: 0.85 }
.outlined { stroke: var(--night); stroke-width: 1.5; stroke-linejoin: round }
.feelers { fill: none; stroke: #d9903f; stroke-width: 1.5; stroke-linecap: round }

@media (width < 700px) {
  .guide { width: 44px }
}
