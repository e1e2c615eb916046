import ./ocean { Ocean }

view Page() {
  <main class="game dark">
    <div class="stage">
      <Ocean/>
      <header class="top"><h1>"Song Across the Deep"</h1></header>
    </div>
  </main>
}
