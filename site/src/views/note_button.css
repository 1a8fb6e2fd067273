.note { position: relative; display: grid; width: 100%; height: 100%; padding: 0; font: inherit }

/* A note that can't be pressed is only underlined, and takes up the same room. */
span.note { box-shadow: inset 0 -3px var(--tint) }

button.note { border-radius: 8px; background: var(--tint); box-shadow: inset 0 -3px #0004; color: #17251a; cursor: pointer; touch-action: manipulation }
button.note:hover { filter: brightness(1.08) }
button.note[aria-current="true"] { z-index: 1; box-shadow: inset 0 0 0 2px var(--night), 0 0 0 3px var(--amber) }

.sounding { position: absolute; top: -13px; right: -6px; display: grid; padding: 3px; border-radius: 50%; background: var(--amber); color: var(--night); font-size: 12px; pointer-events: none }
