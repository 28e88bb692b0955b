// What's beside the pond from dusk to dawn.
import fields
import extra/data_table { column }
import ../rules/daughters { female_count }
import ../rules/frog { full_energy }
import ../rules/male { Male }
import ../rules/night { Night, night_beats }
import ../rules/voice { Note }
import ../state/game
import ../state/layout
import ../state/selection
import ./cells { Gauge, NameCell, NoteCell }
import ./controls { Controls }
import ./females { Mind, NextSpring, Tonight }
import ./summons { SummonButton }

pub view NightPanel(evening: Night) {
  live title = match evening.hour {
    :dusk => "Dusk"
    :dark => "Night"
    :dawn => "Dawn"
  }

  <Controls
    title={@title}
    detail="{evening.fathers().size} of {female_count} females paired"
    percent_done={100 * evening.chorus.now / night_beats}
    labels={labels_for(evening)}
  >
    <div class="remarks">
      if evening.chorus.males.first_where(male => selection.male_id == male.frog.id) is some(male) {
        // The button comes first, so that it stays put as the words about him change.
        if evening.hour != :dawn { <SummonButton evening={evening} male={male}/> }
        <Portrait evening={evening} male={male}/>
      } else if selection.female_number is some(number) {
        <Mind evening={evening} number={number}/>
      } else {
        <Advice evening={evening}/>
      }
    </div>
  </Controls>
  <Tonight evening={evening}/>
  if game.coming is some(six) { <NextSpring six={six}/> }
  <Roster evening={evening}/>
}

fn labels_for(evening: Night) -> controls.Labels {
  begin = if evening.chorus.males.is_empty() { "Wait for dawn" } else { "Begin the chorus" }
  controls.Labels { begin, skip: "Skip to dawn", next: "Raise the tadpoles" }
}

view Advice(evening: Night) {
  match evening.hour {
    :dusk if evening.chorus.males.is_empty() => <p>
      "The pond is silent, but wild spawn will drift in by summer."
    </p>
    :dusk => {
      <p>
        "The males are choosing their spots. The bigger the frog, the deeper his voice. They'll all start on one beat, and each must find a gap in the noise."
      </p>
      <p class="muted">"Turn your sound on. Headphones are best."</p>
    }
    :dark => {
      <p>
        "Press a "
        <b>"lily pad"</b>
        " to listen from it, a "
        <b>"male"</b>
        " to see his rivals or call him over to your pad, or a "
        <b>"female"</b>
        " to read her mind. Drag "
        <b>"reeds"</b>
        " to muffle a voice, or a "
        <b>"stone"</b>
        " to carry its singer."
      </p>
      <p class="muted">
        "Females come from downstream. They like a clear call, close to their favorite note."
      </p>
    }
    :dawn => <Verdict evening={evening}/>
  }
}

view Verdict(evening: Night) {
  if evening.winner() is some(male) {
    <p class="verdict" role="status">"{male.frog.name} is the biggest voice downstream."</p>
    <p>
      "This {male.frog.size} mm {male.frog.voice().singer} called {male.calls_made.with_noun("time", "times")}, and won {evening.mates_of(male).with_noun("female", "females")}."
    </p>
  } else {
    <p class="verdict" role="status">"No female found a mate."</p>
    <p>
      if evening.chorus.males.is_empty() {
        "There was no male to sing. Wild spawn will drift in by summer."
      } else if evening.females.any(female => female.interest is :approaching(_, _)) {
        "They were still making up their minds at dawn. Help one voice to stand clear of the rest."
      } else {
        "A voice has to carry downstream to be chosen. Try a bigger frog, or a stone near the outlet."
      }
    </p>
  }
}

view Portrait(evening: Night, male: Male) {
  live rivals = evening.chorus.rivals_of(male, layout.current.reeds).map(rival => rival.frog.name)
  live mood = match male.mood {
    :puffed => "He's puffed up: louder and a step deeper, at three times the cost."
    :resting => "He's worn out, and is getting his breath back."
    :calling if male.frog.traits.is_bold => "He's bold, and would rather puff up than give way."
    :calling => "He'll shift his beat to dodge a rival."
  }

  <p><b>{male.frog.name}</b> " is a {male.frog.voice().singer}. {@mood}"</p>
  <p class="rivals">
    if @rivals.is_empty() {
      "He hears no rival."
    } else {
      "Rivals that he hears: {@rivals.join(", ")}."
    }
  </p>
  <p class="muted">
    "Sung over in {male.clashes} of {male.calls_made.with_noun("call", "calls")}. The glow shows how far his voice carries."
  </p>
}

data Row { id: Int, name: Text, size: Int, note: Note, energy: Int, mates: Int }
Row is fields.Fields

view Roster(evening: Night) {
  live rows = evening.chorus.males.map(male => Row {
    id: male.frog.id,
    name: male.frog.name,
    size: male.frog.size,
    note: male.note(),
    energy: 100 * male.energy / full_energy,
    mates: evening.mates_of(male),
  })

  live columns = [
    column("name", "Male"), column("size", "mm"), column("note", "Note"),
    column("energy", "Energy"), column("mates", "Mates"),
  ]
  live table = data_table.table(@rows, row => "{row.id}", @columns, default_sort: "size")

  <data_table.Table
    table={@table}
    label="The males"
    class="roster"
    cards={false}
    empty="No frogs came back this year."
  >
    view cell(row, field) {
      match field {
        "name" => <NameCell
          name={row.name}
          is_selected={selection.male_id == row.id}
          on.select={selection.select_male(row.id)}
        />
        "note" => <NoteCell note={row.note}/>
        "energy" => <Gauge percent={row.energy}/>
        "mates" => <span class="hearts" role="img" aria-label="{row.mates}">
          {"♥".repeat(row.mates)}
        </span>
        else => "{row.size}"
      }
    }
  </data_table.Table>
}
