import ./bench { Bench }

view Page() {
  <main class="light">
    <h1>"The Breathing Elephant"</h1>
    <Bench/>
  </main>
}
