// The card at the top of each season's panel, with the buttons that move time on.
import ../state/game
import ../state/season

pub data Labels { begin: Text, skip: Text, next: Text }

// The main button stays in place through every stage, so that it keeps the keyboard's focus.
pub view Controls(title: Str, detail: Str, percent_done: Int, labels: Labels, children: view()) {
  <section class="box controls">
    <header><h2>"{title}, year {season.year}"</h2><span class="detail">{detail}</span></header>
    <progress aria-label="Time gone" max="100" value={percent_done}></progress>
    <div class="buttons">
      // The second half of a double click would land on what the button has just become.
      <button class="primary" autofocus on.click={if event.click_count != 2 { game.go_on() }}>
        match game.progress {
          :ready => "{labels.begin}"
          :running => "Pause"
          :paused => "Resume"
          :over => "{labels.next}"
        }
      </button>
      <button disabled={game.progress is :ready | :over} on.click={game.skip()}>
        {labels.skip}
      </button>
    </div>
    <div class="advice">children()</div>
  </section>
}
