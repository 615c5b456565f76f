// An order in which to eliminate the unknowns. An unknown's place is its position in that order.

import ./sparse_row { Column, SparseRow }

pub type Numbering { pub readonly order: List<Int>, pub readonly places: List<Int> }
  claim @order.size == @places.size
  claim every place, unknown in @order { 0 <= unknown < @places.size and @places[unknown] == place }
  claim every unknown, place in @places { 0 <= place < @order.size and @order[place] == unknown }

// It names nothing but the unknowns, leaves none out, and names none twice.
pub spec fn names_each_once(order: [Int], size: Int) -> Bool {
  order.size == size
    and (every unknown in order { 0 <= unknown < size })
    and (every unknown in 0..size { order.has(unknown) })
    and (every j in 0..size {
      every i in 0..j { order[i] != order[j] }
    })
}

// Returns none unless `order` names each of `size` unknowns exactly once.
pub fn Numbering.of(order: [Int], size: Size) -> Numbering? {
  claim (result is not none) == names_each_once(order, size)
  claim if result is some(numbering) { numbering.order == order }

  if order.size != size { return none }

  var places = List.filled(size, -1)
  for place, unknown in order {
    // An unknown has a place just if it has been named already.
    invariant every named, at in places { at == -1 or (0 <= at < place and order[at] == named) }

    if not 0 <= unknown < size or places[unknown] >= 0 { return none }
    places[unknown] = place
  }

  proof pigeonhole_in_range(order, unknown => unknown, 0, size)
  Numbering { order: copy order, places }
}

// Takes a value for each unknown, and lists them by their places.
pub fn Numbering.by_place(self, values: [F64]) -> List<F64> {
  claim result.size == @order.size
  claim every place, unknown in @order { identical(result[place], values[unknown]) }

  @order.map(unknown => values[unknown])
}

// Takes a value for each place, and lists them by their unknowns.
pub fn Numbering.by_unknown(self, values: [F64]) -> List<F64> {
  claim result.size == @order.size
  claim every place, unknown in @order { identical(result[unknown], values[place]) }

  @places.map(place => values[place])
}

// Numbers a square matrix's rows and columns by their places.
pub fn Numbering.renumber(self, matrix: [SparseRow]) -> List<SparseRow> {
  claim result.size == @order.size
  claim every place, unknown in @order { is_renumbered(result[place], matrix[unknown], @places) }

  @order.map(unknown => renumbered(matrix[unknown], @places))
}

// Whether the row has just the entries of `was`, each under its column's place.
pub spec fn is_renumbered(row: SparseRow, was: SparseRow, places: [Int]) -> Bool {
  row.size() == was.size() and every at, column in was.columns {
    column < places.size and any to in 0..row.size() {
      row.columns[to] == places[column] and identical(row.values[to], was.values[at])
    }
  }
}

fn renumbered(row: SparseRow, places: [Int]) -> SparseRow {
  claim is_renumbered(result, row, places)

  var entries = List.filled_by(row.size(), at => (Column(places[row.columns[at]]), row.values[at]))
  entries.sort_by(entry => entry.0)
  SparseRow.new(entries.map(entry => entry.0), entries.map(entry => entry.1)) catch _ {
    panic("no two unknowns have the same place")
  }
}
