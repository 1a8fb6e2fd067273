.piano { display: flex; flex-wrap: wrap; gap: 8px 0 }
.octave { display: flex; flex: 3 1 18rem; height: 104px }
.tune-buttons { display: grid; flex: 1 1 17rem; grid-template-columns: 1fr 1fr; gap: 8px; padding-inline-start: 14px }
.tune-buttons button { height: auto; min-height: 42px }

.key {
  display: flex;
  flex: 1;
  align-items: end;
  justify-content: center;
  min-width: 0;
  height: 100%;
  border: 1px solid #cfc6a8;
  border-bottom-width: 7px;
  border-radius: 0 0 8px 8px;
  background: white;
  font-weight: 700;
  touch-action: manipulation;
}

.key.sharp {
  z-index: 1;
  flex: 0 0 32px;
  height: 60%;
  margin-inline: -16px;
  border-width: 0 0 4px;
  background: var(--night);
  color: white;
  font-size: 0.72rem;
}

.key:hover { background: var(--ivory) }
.key.sharp:hover { background: #35565a }
.key:active { translate: 0 2px }

@media (width < 1000px) {
  .tune-buttons { flex-basis: 100%; padding: 0 }
}
