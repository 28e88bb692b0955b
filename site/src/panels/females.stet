// The females, as the panels list them.
import fields
import extra/data_table { column }
import ../rules/daughters { Profile, Six, female_count }
import ../rules/night { Night }
import ../rules/voice { Note }
import ./cells { NoteCell }

fn doings(evening: Night, number: Int) -> Text {
  female = evening.females.get(number) else {
    return if evening.hour == :dawn { "didn't come" } else { "on her way" }
  }

  match female.interest {
    :listening => "listening"
    :approaching(male, _) => "approaching {evening.chorus.males[male].frog.name}"
    :chose(male) => "chose {evening.chorus.males[male].frog.name}"
  }
}

fn origin(profile: Profile) -> Text {
  parents = profile.parents else return "a stranger"
  "daughter of {parents.mother} and {parents.father}"
}

data Row { number: Int, name: Text, favorite: Note, remark: Text }
Row is fields.Fields

pub view Tonight(evening: Night) {
  live rows = List.filled_by(female_count, number => Row {
    number,
    name: evening.expected[number].name,
    favorite: evening.expected[number].favorite,
    remark: doings(evening, number),
  })

  live columns = [
    column("name", "Female"), column("favorite", "Likes"), column("remark", "Tonight"),
  ]
  live table = data_table.table(@rows, row => "{row.number}", @columns)

  <data_table.Table table={@table} label="The females" class="females tonight" cards={false}>
    view cell(row, field) {
      match field {
        "name" => "{row.name}"
        "favorite" => <NoteCell note={row.favorite}/>
        else => "{row.remark}"
      }
    }
  </data_table.Table>
}

pub view NextSpring(six: Six) {
  live rows = List.filled_by(female_count, number => Row {
    number,
    name: six[number].name,
    favorite: six[number].favorite,
    remark: origin(six[number]),
  })

  live columns = [
    column("name", "Next spring"), column("favorite", "Likes"), column("remark", "Who she is"),
  ]
  live table = data_table.table(@rows, row => "{row.number}", @columns)

  <data_table.Table
    table={@table}
    label="Next spring's females"
    class="females coming"
    cards={false}
  >
    view cell(row, field) {
      match field {
        "name" => <strong>{row.name}</strong>
        "favorite" => <NoteCell note={row.favorite}/>
        else => "{row.remark}"
      }
    }
  </data_table.Table>
}
