// An order in which to eliminate the unknowns. An unknown's place is its position in that order.

import ./sparse_row { Column, SparseRow }

pub type Numbering { pub readonly order: List<Int>, pub readonly places: List<Int> }

// Returns none unless `order` names each of `size` unknowns exactly once.
pub fn Numbering.of(order: [Int], size: Size) -> Numbering? {
  if order.size != size { return none }

  var places = List.filled(size, -1)
  for place, unknown in order {
    if not 0 <= unknown < size or places[unknown] >= 0 { return none }
    places[unknown] = place
  }

  Numbering { order: copy order, places }
}

// Takes a value for each unknown, and lists them by their places.
pub fn Numbering.by_place(self, values: [F64]) -> List<F64> {
  @order.map(unknown => values[unknown])
}

// Takes a value for each place, and lists them by their unknowns.
pub fn Numbering.by_unknown(self, values: [F64]) -> List<F64> {
  @places.map(place => values[place])
}

// Numbers a square matrix's rows and columns by their places.
pub fn Numbering.renumber(self, matrix: [SparseRow]) -> List<SparseRow> {
  var entries = List<(Column, F64)>()
  List.filled_by(@order.size, place => {
    row = matrix[@order[place]]
    entries.clear()
    for at, column in row.columns { entries.push((Column(@places[column]), row.values[at])) }
    entries.sort_by(entry => entry.0)
    SparseRow.new(entries.map(entry => entry.0), entries.map(entry => entry.1)) catch _ {
      panic("no two unknowns have the same place")
    }
  })
}
