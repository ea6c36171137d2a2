import ./cascade { Cascade }
import ./kinds { Slot }

const columns = Slot { block: 1, kind: :features, setting: :columns }

fn declared_columns(cascade: Cascade) -> List<Int?> {
  layers(cascade, [columns]).map(layer => layer.declared.get(columns))
}

test "a repeat is left out, and comes back once the wider value changes" {
  var cascade = Cascade.usual()
  cascade.set(columns, 2, 3)
  expect declared_columns(cascade) == [3, none, none]

  // The phone still matches the desktop, but it's the tablet that it has to differ from.
  cascade.set(columns, 1, 2)
  expect declared_columns(cascade) == [3, 2, 3]
}
