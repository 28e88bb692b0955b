// Frogs for the other tests to use.
import ./frog { Frog, Traits }
import ./voice { Millimeters }

pub fn frogs_of(sizes: [Millimeters], is_bold: Bool = false) -> List<Frog> {
  List.filled_by(sizes.size, id => Frog {
    id,
    name: "Frog {id}",
    traits: Traits { is_bold },
    size: sizes[id],
    emerged_on: 30,
  })
}
