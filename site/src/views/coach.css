/* It has one height whatever it says. Otherwise the bench would jump under a hand that had begun to
   draw, since that clears the result. */
.coach {
  display: grid;
  grid-template: "outcome marks best" / auto minmax(0, 1fr) auto;
  align-content: center;
  align-items: center;
  gap: 5px 20px;
  min-height: 84px;
  padding: 0 22px;
  border-top: 1px solid #ffffff1f;
  background: none;
  color: var(--ivory);
  line-height: 1.3;
}

#outcome { display: grid; grid-area: outcome; gap: 2px 8px }
#best { display: flex; grid-area: best; align-items: center; justify-content: center; gap: 6px; font-size: 0.85rem; white-space: nowrap }
#tally { font-weight: 700 }
p { margin: 0 }
.aside { color: #b5ccc0 }

@media (width < 1200px) {
  .coach { grid-template: "outcome" "marks" "best" / minmax(0, 1fr); min-height: 152px; padding: 0 12px; text-align: center }
  #outcome { display: flex; align-items: center; justify-content: center; font-size: 0.9rem }
}

@media (width < 340px) {
  .coach { padding: 0 2px }
}
