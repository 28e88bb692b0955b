import widgets/dialog
import widgets/toasts
import ./panels/forecast { Forecast }
import ./panels/night_panel { NightPanel }
import ./panels/score { Score }
import ./panels/summer_panel { SummerPanel }
import ./panels/toolbar { Toolbar }
import ./picture/stage { Stage }
import ./rules/chorus { Chorus }
import ./rules/night { Night }
import ./rules/nursery { Nursery }
import ./sound/speaker { Speaker, WebSpeaker }
import ./state/clock
import ./state/game
import ./state/hand
import ./state/listener
import ./state/season

with Speaker = WebSpeaker {}

claim never uses Speaker.play except [listener.hear_calls, listener.hear_bites]
claim never uses listener.hear_calls except [season.pass_beat]
claim never uses Night.step except [season.pass_beat, season.play_out]
claim never uses season.pass_beat except [game.pass_beat]
claim never uses game.pass_beat except [clock.keep_time]
claim never uses season.play_out except [game.skip]
claim never uses Chorus.summon except [season.summon]
claim never uses Nursery.carry except [hand.drag, hand.nudge]
claim before game.start_over() { dialog.confirm returned true }

view Page() {
  <main class="dark">
    <header>
      <h1>"The Biggest Voice Downstream"</h1>
      <Toolbar/>
    </header>
    <div class="scene">
      <Stage/>
      match season.current {
        :spring(evening) => <Score chorus={evening.chorus}/>
        :summer(brood) => if game.coming is some(six) { <Forecast brood={brood} females={six}/> }
      }
    </div>
    <aside>
      match season.current {
        :spring(evening) => <NightPanel evening={evening}/>
        :summer(brood) => <SummerPanel brood={brood}/>
      }
    </aside>
    <dialog.ConfirmDialog/>
    <toasts.ToastList/>
  </main>
}
