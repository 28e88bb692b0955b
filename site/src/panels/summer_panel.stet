// What's beside the pond while the tadpoles grow.
import ../rules/frog { summer_days }
import ../rules/nursery { Nursery }
import ./controls { Controls }

pub view SummerPanel(brood: Nursery) {
  <Controls
    title={if brood.is_over() { "Autumn" } else { "Summer" }}
    detail="Day {brood.day()} of {summer_days}"
    percent_done={100 * brood.day() / summer_days}
    labels={labels}
  >
    if brood.is_over() { <Harvest brood={brood}/> } else { <Advice/> }
  </Controls>
}

const labels = controls.Labels {
  begin: "Start the summer",
  skip: "Skip to autumn",
  next: "On to spring",
}

view Advice() {
  <p>
    <b>"Drag tadpoles"</b>
    " to the shallows for small, early frogs, or to the deep for big, slow ones."
  </p>
  <p>
    <b>"Press the water"</b>
    " to feed the hungry, who have an orange dot. In the deepest water, only the well fed beat the frost."
  </p>
}

view Harvest(brood: Nursery) {
  live grown = brood.frogs().size
  live lost = brood.tadpoles.size - @grown

  <p class="verdict" role="status">"{@grown.with_noun("frog", "frogs")} will sing next spring."</p>
  if @lost > 0 {
    <p>
      "The frost came too soon for {@lost.with_noun("tadpole", "tadpoles")}. Warmer water or more food would have helped."
    </p>
  } else {
    <p>"The early ones will have first pick of the spots, and more energy to sing with."</p>
  }
}
