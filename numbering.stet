// An order in which to eliminate the unknowns. An unknown's place is its position in that order.

pub type Numbering { pub readonly order: List<Int>, pub readonly places: List<Int> }

// Returns none unless `order` names each of `size` unknowns exactly once.
pub fn Numbering.of(order: [Int], size: Size) -> Numbering? {
  if order.size != size { return none }

  var places = List.filled(size, -1)
  for place, unknown in order {
    if not 0 <= unknown < size or places[unknown] >= 0 { return none }
    places[unknown] = place
  }

  Numbering { order: copy order, places }
}
