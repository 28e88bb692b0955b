// The females, as the panels list them, and what each one thinks.
import fields
import extra/data_table { column }
import ../rules/daughters { Profile, Six, female_count }
import ../rules/night { Night }
import ../rules/ranking { Rating }
import ../rules/voice { Note }
import ../state/selection
import ./cells { NameCell, NoteCell }

fn doings(evening: Night, number: Int) -> Text {
  female = evening.females.get(number) else {
    return if evening.hour == :dawn { "didn't come" } else { "on her way" }
  }

  match female.interest {
    :listening => "listening"
    :approaching(male, _) => "approaching {evening.chorus.males[male].frog.name}"
    :chose(male) => "chose {evening.chorus.males[male].frog.name}"
  }
}

fn origin(profile: Profile) -> Text {
  parents = profile.parents else return "a stranger"
  "daughter of {parents.mother} and {parents.father}"
}

data Row { number: Int, name: Text, favorite: Note, remark: Text }
Row is fields.Fields

// They stay in order of arrival, so that each daughter is in her mother's row.
fn headed(name: Str, remark: Str) -> List<data_table.Column> {
  [("name", name), ("favorite", "Likes"), ("remark", remark)].map(
    ((field, label)) => column(field, label, sortable: false)
  )
}

pub view Tonight(evening: Night) {
  live rows = List.filled_by(female_count, number => Row {
    number,
    name: evening.expected[number].name,
    favorite: evening.expected[number].favorite,
    remark: doings(evening, number),
  })

  live columns = headed("Female", "Tonight")
  live table = data_table.table(@rows, row => "{row.number}", @columns)

  <data_table.Table table={@table} label="The females" class="females tonight" cards={false}>
    view cell(row, field) {
      match field {
        "name" => <NameCell
          name={row.name}
          is_selected={selection.female_number == row.number}
          on.select={selection.select_female(row.number)}
        />
        "favorite" => <NoteCell note={row.favorite}/>
        else => "{row.remark}"
      }
    }
  </data_table.Table>
}

pub view NextSpring(six: Six) {
  live rows = List.filled_by(female_count, number => Row {
    number,
    name: six[number].name,
    favorite: six[number].favorite,
    remark: origin(six[number]),
  })

  live columns = headed("Next spring", "Who she is")
  live table = data_table.table(@rows, row => "{row.number}", @columns)

  <data_table.Table
    table={@table}
    label="Next spring's females"
    class="females coming"
    cards={false}
  >
    view cell(row, field) {
      match field {
        "name" => <strong>{row.name}</strong>
        "favorite" => <NoteCell note={row.favorite}/>
        else => "{row.remark}"
      }
    }
  </data_table.Table>
}

pub view Mind(evening: Night, number: Int) {
  live profile = evening.expected[number]

  <div class="mind">
    <p>
      <b>{@profile.name}</b>
      if @profile.parents is not none { ", {origin(@profile)}," }
      " likes "
      <NoteCell note={@profile.favorite}/>
      " best."
    </p>
    if evening.females.get(number) is some(female) {
      if female.ranking.is_empty() {
        <p>"She hears nobody."</p>
      } else {
        <ol aria-label="Her liking for those that she hears">
          for rated in female.ranking key rated.male {
            <Suitor name={evening.chorus.males[rated.male].frog.name} rated={rated}/>
          }
        </ol>
        if evening.mate_of(number) is some(mate) {
          <p>
            "She chose {mate.name}. Her daughter will like "
            <NoteCell note={@profile.daughters_favorite(mate)}/>
            "."
          </p>
        } else {
          <p class="muted">"Each has his share of her liking for all she hears."</p>
        }
      }
    } else {
      <p>
        if evening.hour == :dawn { "She never arrived." } else { "She hasn't arrived yet." }
      </p>
    }
  </div>
}

view Suitor(name: Str, rated: Rating) {
  <li style.--share="{rated.percent}%">
    <strong>{name}</strong>
    <span class="share">"{rated.percent}%"</span>
    <span class.clashing={rated.is_sung_over}>
      if rated.is_sung_over { "sung over" } else { "clear" }
      if rated.is_puffed { ", puffed" }
    </span>
  </li>
}
