.stage {
  position: relative;
  max-width: calc(var(--tallest-picture) * var(--stage-width) / var(--stage-height));
  margin-inline: auto;
  cursor: grab;
  user-select: none;
  -webkit-user-select: none;
}

.stage.held { cursor: grabbing }
.stage:focus-visible .handle { outline: 3px solid var(--amber); outline-offset: 3px }

#stage { display: block; width: 100%; max-height: var(--tallest-picture); touch-action: none }

.handle {
  position: absolute;
  top: 84%;
  display: flex;
  align-items: center;
  gap: 4px;
  padding: 8px 12px;
  border-radius: 99px;
  background: var(--ivory);
  box-shadow: 0 3px 10px #0007;
  color: var(--ink);
  font-weight: 700;
  translate: -50% -50%;
  pointer-events: none;
}

.held .handle { background: var(--amber) }

.wake { position: absolute; inset: 0; display: none; place-content: center; width: 100%; background: #10262b55 }
.wake span { padding: 12px 20px; border-radius: 99px; background: var(--amber); color: var(--ink); font-weight: 700 }

@media (any-pointer: coarse) {
  .wake { display: grid }
}

/* A phone crops the stage. grasshopper.css and song.css make up for that, at this same width. */
@media (width < 700px) {
  #stage { aspect-ratio: var(--phone-width) / var(--stage-height) }
  .handle { top: 88%; gap: 0; padding: 5px 2px; font-size: 0.72rem }
}
