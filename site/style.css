@import "stet/look";

@palette { color: #3d7a2a; gray: warm }

:root {
  --font-heading: "Iowan Old Style", "Palatino Linotype", Palatino, Georgia, serif;
  --font-size: 16px;
  --radius: 12px;
  --paper: #f7f1de;
  --night: #10262b;
  --ink: #1d3a22;
  --ivory: #fff4cf;
  --amber: #ffc65a;
  --leaf-edge: #2c5421;

  /* A finger on the stage or the bench can't scroll, so each leaves this much of the screen free. */
  --scroll-room: 44px;
  --tallest-picture: calc(100svh - var(--scroll-room));
}

html, body { background: var(--paper) }

/* A scroll bar that came and went with a tune's length would push the piano aside. */
html { overflow-y: scroll }

main {
  display: grid;
  grid-template-columns: minmax(0, 1fr);
  align-content: start;
  gap: 16px;
  max-width: 1248px;
  margin: 0 auto;
  padding: 18px 24px 48px;
  background: none;
}

main > header {
  display: flex;
  flex-wrap: wrap;
  align-items: baseline;
  justify-content: space-between;
  gap: 2px 24px;
  margin: 0;
}

main > header > * { margin: 0 }

/* The warning comes at her first press, so it takes the introduction's room and moves nothing. */
.intro { position: relative }
.intro p { margin: 0 }
.intro:has(.alert) > :first-child { visibility: hidden }
.intro .alert { position: absolute; inset: 0 0 auto; padding-block: 2px }

h1 { color: var(--ink); font-size: clamp(1.7rem, 4vw, 2.4rem); font-style: italic }

.fiddle {
  overflow: hidden;
  border-radius: 22px;
  background: var(--night);
  box-shadow: 0 10px 30px -14px #10262b99;
}

.console { display: flex; flex-wrap: wrap; align-items: center; gap: 12px 20px; padding: 12px 22px; background: none }

.workshop { padding: 8px 22px 18px; border: 1px solid #e2d8b8; border-radius: 22px; background: #fffdf5 }
.workshop > header { margin-bottom: 14px; border-bottom: 1px solid #e2d8b8 }

/* The count has room for a full leg's. If it grew, its row could wrap and push the bench down. */
#peg-count { width: 9ch; text-align: end; white-space: nowrap }

.workshop .stack { gap: 10px }
.workshop [role="tab"] { min-height: 46px; font: 700 1.3rem var(--font-heading) }

@media (width < 700px) {
  main { gap: 14px; padding: 12px 10px 32px }
  .workshop { padding: 4px 12px 14px }
  .workshop > header { flex-wrap: wrap-reverse; row-gap: 0 }
  .workshop > header .ghost { padding-inline: 5px }
  .console { gap: 12px 6px; padding: 12px }
}
