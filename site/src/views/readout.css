p { display: grid; margin: 0; font-variant-numeric: tabular-nums; white-space: nowrap }
strong { color: var(--ivory); font: 700 1.35rem / 1.2 var(--font-heading) }
small { color: #b5ccc0; font-size: 0.85rem }
#sound { width: 14rem }

/* The count takes what room is left. If it wrapped to a row of its own, the buttons would jump. */
#count { flex: 1; min-width: 0 }
#count > * { overflow: hidden; text-overflow: ellipsis }

@media (width < 700px) {
  #sound { width: auto }
  #count { text-align: end }
  small { font-size: 0.66rem }
}

@media (width < 340px) {
  #sound { width: 100% }
}
