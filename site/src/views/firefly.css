.firefly { display: block; width: 100% }
.night { fill: var(--night); opacity: 0.85 }
.outlined { stroke: var(--night); stroke-width: 1.5; stroke-linejoin: round }
.feelers { fill: none; stroke: #d9903f; stroke-width: 1.5; stroke-linecap: round }
