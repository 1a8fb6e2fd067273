/* It has one height whatever it says. Otherwise the bench would jump under a hand that had begun to
   draw, since that clears the result. */
.coach { display: flex; align-items: center; gap: 4px 20px; height: 68px; padding: 0 22px; border-top: 1px solid #ffffff1f; background: none; color: var(--ivory) }
#outcome { display: flex; flex: 1; align-items: center; gap: 4px 20px; min-width: 0 }
p { margin: 0 }
.aside { color: #b5ccc0 }
