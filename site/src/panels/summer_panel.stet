// What's beside the pond while the tadpoles grow.
import fields
import extra/data_table { column }
import ../rules/frog { summer_days }
import ../rules/nursery { Nursery }
import ../rules/pond
import ../rules/tadpole { Tadpole }
import ../rules/voice { Note }
import ../state/game
import ../state/selection
import ./cells { Gauge, NameCell, NoteCell }
import ./controls { Controls }
import ./females { NextSpring }

pub view SummerPanel(brood: Nursery) {
  <Controls
    title={if brood.is_over() { "Autumn" } else { "Summer" }}
    detail={
      if brood.is_over() and brood.day() < summer_days {
        "All grown by day {brood.day()}"
      } else {
        "Day {brood.day()} of {summer_days}"
      }
    }
    percent_done={100 * brood.day() / summer_days}
    labels={labels}
  >
    if brood.is_over() { <Harvest brood={brood}/> } else { <Advice/> }
  </Controls>
  <Roster brood={brood}/>
  if brood.tadpoles.first_where(young => selection.male_id == young.id) is some(young) {
    <Portrait brood={brood} young={young}/>
  }
  if game.coming is some(six) { <NextSpring six={six}/> }
}

const labels = controls.Labels {
  begin: "Start the summer",
  skip: "Skip to autumn",
  next: "On to spring",
}

view Advice() {
  <p>
    <b>"Drag tadpoles"</b>
    " to the shallows for small, early frogs, or to the deep for big, slow ones."
  </p>
  <p>
    <b>"Press the water"</b>
    " to feed any hungry ones nearby. In the deepest water, only the well fed beat the frost."
  </p>
}

view Harvest(brood: Nursery) {
  live grown = brood.frogs().size
  live lost = brood.tadpoles.size - @grown

  <p class="verdict" role="status">"{@grown.with_noun("frog", "frogs")} will sing next spring."</p>
  if @lost > 0 {
    <p>
      "The frost came too soon for {@lost.with_noun("tadpole", "tadpoles")}. Warmer water or more food would have helped."
    </p>
  } else {
    <p>"The early ones will have first pick of the spots, and more energy to sing with."</p>
  }
}

view Portrait(brood: Nursery, young: Tadpole) {
  live origin = young.egg.father.map(father => "is {father}'s son") else "drifted in from upstream"
  live zone = pond.zone_at(young.home).title

  <section class="box portrait">
    <p>
      <b>{young.egg.name}</b>
      " {@origin}"
      if young.egg.traits.is_bold { ", and is bold. " } else { ". " }
      if young.emerged_on is some(day) {
        "He left the water on day {day}."
      } else if brood.is_over() {
        "The frost caught him in the {@zone}."
      } else if brood.is_late(young) {
        "He lives in the {@zone}, and needs food or warmer water to beat the frost."
      } else {
        "He lives in the {@zone}."
      }
    </p>
  </section>
}

fn outlook(brood: Nursery, young: Tadpole) -> Text {
  if young.is_frog() { return "frog" }
  if brood.is_over() { return "lost" }
  if brood.is_late(young) { "late" } else { "on time" }
}

data Row { id: Int, name: Text, size: Int, note: Note?, grown: Int, outlook: Text }
Row is fields.Fields

view Roster(brood: Nursery) {
  live rows = brood.tadpoles.map(young => Row {
    id: young.id,
    name: young.egg.name,
    size: young.size(),
    note: brood.forecast_note(young),
    grown: young.percent_mature(),
    outlook: outlook(brood, young),
  })

  live columns = [
    column("name", "Tadpole"), column("size", "mm"), column("note", "Note"),
    column("grown", "Grown"), column("outlook", "Outlook"),
  ]
  live table = data_table.table(@rows, row => "{row.id}", @columns)

  <data_table.Table table={@table} label="The tadpoles" class="roster" cards={false}>
    view cell(row, field) {
      match field {
        "name" => <NameCell
          name={row.name}
          is_selected={selection.male_id == row.id}
          on.select={selection.select_male(row.id)}
        />
        "note" => if row.note is some(note) {
          <NoteCell note={note}/>
        } else {
          <span class="muted">"none"</span>
        }
        "grown" => <Gauge percent={row.grown}/>
        "outlook" => <span
          class={if brood.is_late(brood.tadpoles[row.id]) { "warning" } else { "muted" }}
        >
          {row.outlook}
        </span>
        else => "{row.size}"
      }
    }
  </data_table.Table>
}
