// The terms in which the crowd's rules are claimed.
part of crowd

// Whether the task's queries are all in its waiter, ask what it asks and have the same findings.
pub spec fn is_task_of(task: Task, record: Progress, schema: Schema) -> Bool {
  task.waiter < record.waiters.size and task.ids.size > 0 and every id in task.ids {
    record.waiters[task.waiter].ids.has(id)
      and record.tickets.get(id) is some(ticket)
      and asks(ticket.text, schema, task.query)
      and are_alike(record, id, task.ids[0])
  }
}

spec fn asks(text: Str, schema: Schema, query: Query) -> Bool {
  parser.parse_saved(text, schema) returns parsed and parsed == query
}

spec fn are_alike(record: Progress, id: Int, other: Int) -> Bool {
  record.tickets.get(id) is some(mine)
    and record.tickets.get(other) is some(theirs)
    and mine.text == theirs.text
    and mine.last_link == theirs.last_link
}

pub spec fn is_in_a_task(tasks: [Task], id: Int) -> Bool {
  any task in tasks { task.ids.has(id) }
}

pub spec fn have_different_queries(tasks: [Task]) -> Bool {
  every j in 0..tasks.size {
    every i in 0..j {
      every id in tasks[i].ids { not tasks[j].ids.has(id) }
    }
  }
}

spec fn has_own_test(task: Task, comparisons: [Comparison]) -> Bool {
  stands_for(task.test, comparisons, task.query.condition) and every position: Size {
    task.comparisons.has(position) == makes_comparison(task.test, position)
  }
}

spec fn is_reader(readers: [Size], waiter: Int) -> Bool {
  any reader in readers { reader == waiter }
}

// Whether `pages` has a bit for each of the reads that goes to the waiter, and no other.
spec fn are_pages_of(pages: u64, waiter: Int, reads: [Read]) -> Bool {
  every page in 0..64 {
    has_bit(pages, page) == (page < reads.size and is_reader(reads[page].readers, waiter))
  }
}

// Whether each of the task's comparisons is wanted on some page, if the task has any pages.
spec fn are_marked(task: Task, pages_of_waiter: [u64], pages_compared: [u64]) -> Bool {
  pages_of_waiter.get(task.waiter) == 0
    or every at in task.comparisons { at < pages_compared.size and pages_compared[at] != 0 }
}

// Whether `matches` has just the rows that meet the task's condition, of the pages read for it.
spec fn are_own_rows(matches: BitSet, task: Task, sheet: Sheet, reads: [Read]) -> Bool {
  sheet.starts.size == reads.size + 1 and every page, read in reads {
    every row in sheet.starts[page]..sheet.starts[page + 1] {
      every values: List<Value> {
        if sheet.has_row(row, values) {
          matches.has(row)
            == (is_reader(read.readers, task.waiter) and meets(values, task.query.condition))
        }
      }
    }
  }
}
