// The card at the top of each season's panel, with the buttons that move time on.
import ../state/game

// The main button stays in place through every stage, so that it keeps the keyboard's focus.
pub view Controls(
  title: Str,
  detail: Str,
  percent_done: Int,
  begin_label: Str,
  skip_label: Str,
  children: view(),
) {
  <section class="box controls">
    <header><h2>{title}</h2><span class="detail">{detail}</span></header>
    <progress aria-label="Time gone" max="100" value={percent_done}></progress>
    <div class="buttons">
      // The second half of a double click would land on what the button has just become.
      <button class="primary" on.click={if event.click_count != 2 { game.go_on() }}>
        match game.progress {
          :ready => "{begin_label}"
          :running => "Pause"
          :paused => "Resume"
          :over => "Another night"
        }
      </button>
      <button disabled={game.progress is :ready | :over} on.click={game.skip()}>
        {skip_label}
      </button>
    </div>
    <div class="advice">children()</div>
  </section>
}
