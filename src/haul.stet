// What a batch brought one waiter, besides its findings.
import ./files { Damaged }

pub data Haul {
  row_counts: List<RowCount> = [],  // only a list with a limit has its rows counted
  damaged: DamagedPage? = none,
}

// How many rows were listed from a page.
pub data RowCount { page: Size, rows: Size }

pub data DamagedPage { page: Size, damage: Damaged }
