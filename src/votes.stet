// How the rows with one key choose the value of a fact.
import ./flat { Cell }

// The percentage of the votes that a value has to pass. It's never under half, so only one can.
pub type Majority = Int where 50 <= it <= 99

spec fn is_vote(cell: Cell) -> Bool { cell is not none and cell != "" }

spec fn wins(value: Cell, cells: [Cell], majority: Int) -> Bool {
  is_vote(value)
    and cells.count(cell => cell == value) * 100 > cells.count(cell => is_vote(cell)) * majority
}

// Returns none if there's no winner. A winner may itself be null, if nobody votes.
pub fn winner(cells: [Cell], majority: Majority) -> Cell? {
  require not cells.is_empty()
  claim if result is some(value) { cells.has(value) }
  claim if not cells.any(cell => is_vote(cell)) {
    result == some(cells[0])
  } else if result is some(value) {
    wins(value, cells, majority)
  } else {
    every cell in cells { not wins(cell, cells, majority) }
  }

  var tally = Map<Cell, Int>(), votes = 0
  for at, cell in cells {
    invariant every value: Cell {
      (tally.get(value) else 0)
        == if is_vote(value) { cells[..at].count(each => each == value) } else { 0 }
    }

    if (cell?.size else 0) == 0 { continue }
    tally.increment(cell)
    votes += 1
  }

  if votes == 0 { return some(cells[0]) }
  for value, count in tally {
    if count * 100 > votes * majority { return some(value) }
  }

  none
}
