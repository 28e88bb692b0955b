import icons { Icon }
import widgets/toasts
import ./panels/forecast { Forecast }
import ./panels/night_panel { NightPanel }
import ./panels/score { Score }
import ./panels/summer_panel { SummerPanel }
import ./picture/stage { Stage }
import ./sound/speaker { Speaker, WebSpeaker }
import ./state/game
import ./state/listener

with Speaker = WebSpeaker {}

view Page() {
  <main class="dark">
    <header>
      <h1>"The Biggest Voice Downstream"</h1>
      <button class="ghost small" on.click={listener.toggle_sound()}>
        <Icon name={if listener.is_muted { icons.volume_x } else { icons.volume_2 }}/>
        if listener.is_muted { "Unmute" } else { "Mute" }
      </button>
    </header>
    <div class="scene">
      <Stage/>
      match game.season {
        :spring(evening) => <Score chorus={evening.chorus}/>
        :summer(brood) => <Forecast brood={brood}/>
      }
    </div>
    <aside>
      match game.season {
        :spring(evening) => <NightPanel evening={evening}/>
        :summer(brood) => <SummerPanel brood={brood}/>
      }
    </aside>
    <toasts.ToastList/>
  </main>
}
