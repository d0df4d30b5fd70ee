import ./bench { Bench }
import ./progress { Progress }
import ./scene { Scene }

view Page() {
  <main class="light theater">
    <header class="marquee">
      <hgroup>
        <h1>"The Breathing Elephant"</h1>
        <p>"Grow each letter into a rib. Breathe out a new word. Wake her."</p>
      </hgroup>
    </header>
    <Scene/>
    <div class="desk">
      <Progress/>
      <Bench/>
    </div>
  </main>
}
