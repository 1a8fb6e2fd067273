import ./views/stage { Stage }

view Page() {
  <main class="light">
    <header>
      <h1>"The Grasshopper’s Fiddle"</h1>
      <p>
        "A grasshopper sings by scraping a row of tiny pegs across its wing. Drag the leg and listen."
      </p>
    </header>
    <section class="fiddle" aria-label="Play">
      <Stage/>
    </section>
  </main>
}
