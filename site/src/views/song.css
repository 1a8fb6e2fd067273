.song { stroke-width: 7; stroke-linecap: round }

@media (width < 700px) {
  .song { translate: -234px 0 }
}
