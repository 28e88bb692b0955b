import icons { Icon }
import ./panels/night_panel { NightPanel }
import ./panels/score { Score }
import ./picture/stage { Stage }
import ./sound/speaker { Speaker, WebSpeaker }
import ./state/game
import ./state/listener

with Speaker = WebSpeaker {}

view Page() {
  <main class="dark">
    <header>
      <h1>"The Biggest Voice Downstream"</h1>
      <button class="ghost small" on.click={listener.toggle_sound()}>
        <Icon name={if listener.is_muted { icons.volume_x } else { icons.volume_2 }}/>
        if listener.is_muted { "Unmute" } else { "Mute" }
      </button>
    </header>
    <div class="scene"><Stage/><Score chorus={game.night.chorus}/></div>
    <aside><NightPanel evening={game.night}/></aside>
  </main>
}
