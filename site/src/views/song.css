.sky { --dot: 7px; stroke-linecap: round }
.song { stroke-width: var(--dot) }
.song-edge { stroke: #14393f; stroke-width: calc(1.7 * var(--dot)) }

/* A phone shows less of the sky, so the song is squeezed to fit it. Its dots stay round. */
@media (width < 700px) {
  .sky { --dot: 0.95vw; translate: var(--phone-shift) 0; scale: var(--phone-scale) 1 }
  path { vector-effect: non-scaling-stroke }
}
