// Keeps the graph's marks from hiding each other's numbers.
import ./stirs { Stir, percent_awake }

// A mark is at most this much of the graph's height, as a percentage.
const mark_height = 25

// Each mark's row, where a mark is `mark_width` steps wide. In row 0 it's on its peak, and the
// other rows are stacked above the graph. Each takes the lowest that the marks before it leave
// free.
pub fn rows_for(stirs: [Stir], mark_width: Int) -> List<Size> {
  // No two marks are both in one row and too close.
  claim result.size == stirs.size
  claim every later in 0..stirs.size {
    every earlier in 0..later {
      result[earlier] != result[later]
        or (stirs[earlier].step - stirs[later].step).abs() >= mark_width
        or (result[later] == 0
          and (percent_awake(stirs[earlier].unrest) - percent_awake(stirs[later].unrest)).abs()
            >= 25)
    }
  }

  var rows = List<Size>()
  for stir in stirs {
    var row: Size = 0
    while is_taken(row, stir, stirs, rows, mark_width) { row += 1 }
    rows.push(row)
  }

  rows
}

fn is_taken(row: Size, stir: Stir, stirs: [Stir], rows: [Size], mark_width: Int) -> Bool {
  for index, other_row in rows {
    other = stirs[index]
    if other_row != row or (other.step - stir.step).abs() >= mark_width { continue }
    if row > 0 or (percent_awake(other.unrest) - percent_awake(stir.unrest)).abs() < mark_height {
      return true
    }
  }

  false
}
