// How a sound comes across to someone who's listening from a place on the pond.
import ../rules/call { Heard }
import ../rules/point { Point }
import ../rules/tadpole { Tadpole }
import ./synth { Sound }

// `volume` is from 0 to 1, and `pan` from -1 on the left to 1 on the right.
pub data Mixed { sound: Sound, volume: F64, pan: F64 }

fn pan(source: Point, ear: Point) -> F64 { (F64(source.x - ear.x) / 320.0).clamp(-0.9, 0.9) }

pub fn volume_of(heard: Heard) -> F64 { min(1.0, F64(heard.loudness) / 520.0) }

pub fn of_call(heard: Heard, ear: Point) -> Mixed {
  made = heard.call
  Mixed {
    sound: :call(made.voice, made.note, made.is_puffed),
    volume: volume_of(heard),
    pan: pan(made.from, ear),
  }
}

pub fn of_bite(eater: Tadpole) -> Mixed {
  middle = Point { x: point.width / 2, y: point.height / 2 }
  Mixed { sound: :bubble(eater.note()), volume: 0.6, pan: pan(eater.swimmer.place, middle) }
}

test "a call comes from its caller's side, and is softer from further off" {
  made = call.Call {
    caller: 0,
    from: Point { x: 300, y: 0 },
    start: 0,
    voice: :peep,
    note: 17,
    reach: 420,
  }

  ear = Point { x: 460, y: 0 }
  expect call.heard_from(ear, [made], []).map(heard => of_call(heard, ear))
    == [Mixed { sound: :call(:peep, 17, false), volume: 0.5, pan: -0.5 }]
}
