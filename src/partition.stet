// Rows, by their positions, divided into groups.

// True if each of the rows from 0 up to `size` is in just one group, once, and nothing else is.
pub spec fn is_partition(groups: [List<Int>], size: Int) -> Bool {
  are_disjoint(groups, size) and every row in 0..size { is_in_any(groups, row) }
}

spec fn is_in_any(groups: [List<Int>], row: Int) -> Bool { groups.any(rows => rows.has(row)) }

spec fn are_disjoint(groups: [List<Int>], size: Int) -> Bool {
  every i, rows in groups {
    rows.all_distinct(row => row) and every row in rows {
      0 <= row < size and every earlier in 0..i { not groups[earlier].has(row) }
    }
  }
}

// Takes an amount for each row of each group, and lists them in the order of the rows.
pub fn in_row_order(groups: [List<Int>], amounts: [List<Int>], size: Size) -> List<Int> {
  proved require is_partition(groups, size) and amounts.size == groups.size
  proved require every at, rows in groups { amounts[at].size == rows.size }

  claim result.size == size
  claim every at, rows in groups {
    every i, row in rows { result[row] == amounts[at][i] }
  }

  var by_row = List.filled(size, 0)
  for at, rows in groups {
    for i, row in rows {
      // No row is in two groups, so nothing that an earlier group wrote is overwritten.
      invariant by_row.size == size and every earlier in 0..at {
        every j, done in groups[earlier] { by_row[done] == amounts[earlier][j] }
      }

      by_row[row] = amounts[at][i]
    }
  }

  by_row
}

// The groups' subtotals add up to the total.
pub proof fn subtotals_add_up(groups: [List<Int>], amounts: [Int]) {
  require is_partition(groups, amounts.size)
  claim groups.sum(rows => rows.sum(row => amounts[row])) == amounts.sum()

  sum_of_groups(groups, amounts)
}

proof fn sum_of_groups(groups: [List<Int>], amounts: [Int]) {
  require are_disjoint(groups, amounts.size)
  claim groups.sum(rows => rows.sum(row => amounts[row]))
    == range_list(0, amounts.size).sum(row => if is_in_any(groups, row) { amounts[row] } else { 0 })

  if groups.size > 0 {
    (others, last) = (groups[..groups.size - 1], groups[groups.size - 1])
    sum_of_groups(others, amounts)
    sum_of_rows(last, amounts)
  }
}

proof fn sum_of_rows(rows: [Int], amounts: [Int]) {
  require rows.all_distinct(row => row), every row in rows { 0 <= row < amounts.size }
  claim rows.sum(row => amounts[row])
    == range_list(0, amounts.size).sum(row => if rows.has(row) { amounts[row] } else { 0 })

  if rows.size > 0 {
    others = rows[..rows.size - 1]
    sum_of_rows(others, amounts)
    sum_differs_at(
      range_list(0, amounts.size),
      rows[rows.size - 1],
      row => if rows.has(row) { amounts[row] } else { 0 },
      row => if others.has(row) { amounts[row] } else { 0 },
    )
  }
}
