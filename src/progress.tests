import bitset { BitSet }
import system { FakeDisk }

with Fs, Disk, FileInfo, FileControl = FakeDisk.new()

// Saves and reads a record in which queries 1 to 3 are waiting, and query 4 is done.
fn read_back(groups: [List<Int>], next_id: Int) -> Progress {
  var saved = SavedProgress { next_id }
  for id in 1..=4 {
    state: State = if id < 4 { :waiting } else { :done }
    saved.tickets[id] = Ticket { text: "list *", state, pages_needed: 1, pages_skipped: 0 }
  }

  for ids in groups {
    saved.waiters.push(Waiter { ids, pending: BitSet.of([0]), wait_limit: 1 })
  }

  database = Database.make("db")
  database.save(file_name, saved)
  Progress.read(database)
}

test "a saved record that breaks a rule counts as damaged, though its checksum is right" {
  expect read_back([[1, 3], [2]], 5) succeeds
  (groups, next_id): (List<List<Int>>, Int) = each(
    ([[1, 3], [2]], 4),
    ([[1], [2]], 5),
    ([[1, 3], [2, 3]], 5),
    ([[1, 3, 3], [2]], 5),
    ([[1, 3], [2, 4]], 5),
    ([[1, 3], [2], []], 5),
    ([[2], [1, 3]], 5),
  )
  expect read_back(groups, next_id) fails Damaged { file: "progress" }
}
