// The button that summons a male to the player's pad, and what it would do or why it can't.
import ../rules/male { Male }
import ../rules/night { Night }
import ../state/game
import ../state/listener
import ../state/season

pub view SummonButton(evening: Night, male: Male) {
  live obstacle = evening.chorus.obstacle(male.number, listener.pad)
  live pad = "lily pad {listener.pad + 1}"

  <div class="summons">
    <button disabled={@obstacle is not none} on.click={season.summon(male.number)}>
      "Call him over"
    </button>
    <p class="muted" role="status">
      match @obstacle {
        none => "He'll come to {@pad}, where you're listening."
        some(:already_there) => "He's on {@pad}. Press another to call him there."
        some(:on_his_way) if game.progress == :paused => "He'll go to {@pad} when you resume."
        some(:on_his_way) => "He's on his way to {@pad}."
        some(
          :taken(other)
        ) => "{evening.chorus.males[other].frog.name} has taken {@pad}. Press a free one."
      }
    </p>
  </div>
}
