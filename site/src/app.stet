import ./picture/stage { Stage }
import ./state/game

view Page() {
  <main class="dark">
    <header><h1>"The Biggest Voice Downstream"</h1></header>
    <div class="scene"><Stage/></div>
    <aside>
      if game.night.hour == :dusk {
        <button class="primary" on.click={game.begin()}>"Begin the chorus"</button>
      }
    </aside>
  </main>
}
