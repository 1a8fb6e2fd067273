.transport { display: flex; flex-wrap: wrap; align-items: center; gap: 10px }

button { min-width: 8rem; min-height: 44px; border: 1px solid #5d7f76; border-radius: 99px; background: none; color: var(--ivory); font-weight: 700 }
button:hover { background: #ffffff1a }
.play-forward { border-color: var(--amber); background: var(--amber); color: var(--night) }
.play-forward:hover { background: var(--ivory) }

.pace { display: flex; flex: 1 1 15rem; align-items: center; gap: 8px; padding-inline: 8px; color: var(--ivory); font-size: 1.3rem }
.pace input { flex: 1; min-width: 11rem }

/* A button keeps its width when it turns to Stop. */
@media (width >= 1200px) {
  button { width: 8rem; padding-inline: 0 }
}

@media (width < 1200px) {
  .transport { flex-basis: 100% }
  button { flex: 1 }
}

@media (width < 700px) {
  .transport { column-gap: 6px }
  button { min-width: 0; gap: 4px; padding-inline: 0; font-size: min(3.7vw, 1rem) }
  .pace { flex-basis: 100% }
}
