.stars { display: inline-flex; gap: 2px; color: #8aa79c; font-size: 1.4em }
.stars .earned { color: var(--amber); fill: currentColor }

.result { display: grid; grid-area: marks; gap: 3px }

.marked { display: flex; justify-content: center; gap: 3px; min-width: 0; margin: 0; padding: 0; list-style: none }
.marked li { flex: 0 1 38px; min-width: 0; height: 44px; margin: 0; font-size: 18px }
.face { display: flex; flex-direction: column; align-items: center; justify-content: center; min-width: 0 }
.marked b { overflow: hidden; max-width: 100%; font-size: 14px; line-height: 1.25; text-overflow: ellipsis; white-space: nowrap }
.mark-steady { --tint: #c4ea8a }
.mark-too_slow { --tint: #b4d4ff }
.mark-too_fast { --tint: #ffc2a1 }

.legend { display: flex; flex-wrap: wrap; justify-content: center; gap: 0 16px; margin: 0; color: #b5ccc0; font-size: 13px; line-height: 16px }
.legend span { display: flex; align-items: center; gap: 4px }
.help { color: var(--ivory); font-weight: 600 }

@media (width < 700px) {
  .marked { flex-wrap: wrap; gap: 2px }
  .marked li { flex: 0 0 calc((100% - 15px) / 8); height: 26px; font-size: min(3.8vw, 18px) }
  .face { flex-direction: row; gap: 1px }
  .marked b { font-size: min(3.3vw, 14px); letter-spacing: -0.05em }
}
