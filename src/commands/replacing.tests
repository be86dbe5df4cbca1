// A database whose folder is moved, removed or emptied during a command.
import io
import sim
import server/scenarios { run_command, start_command }
import ../main {
  Concurrent, by_hand, create, output, rejected_queue, with_machine, with_scan_under_way,
}

// All that's below a folder, by name. A folder has none for its bytes.
type Tree = List<(Text, List<u8>?)>

type Replacement = moved | removed | emptied

// A command has begun on a database once it has made this many file operations.
const opening_operations = 3

fn move(from: Path, to: Path) { by_hand(() => io.rename(from, to)) }

fn tree_at(path: Path) -> Tree {
  by_hand(() => {
    folder = io.Folder.open_to_read(path)
    folder.walk("", _ => true).map(entry => {
      (copy entry.name, if entry.stat.kind is :file { some(folder.read(entry.name)) } else { none })
    })
  })
}

// Empties a folder, or makes it, and puts the tree there.
fn fill(path: Path, tree: Tree) {
  by_hand(() => {
    folder = io.Folder.open_or_create(path)
    for name in folder.list_names() { folder.remove_tree(name) }
    for (name, contents) in tree {
      if contents is some(stored) { folder.save(name, stored) } else { folder.make_folders(name) }
    }
  })
}

test "a load finishes on its own database, though another is moved into its place" with scenarios {
  with_machine(() => {
    for name in ["db", "new"] { _ = output("{name} create id:int") }
    _ = output("db load -", "id\n1\n2\n3\n")
    _ = output("db delete 'where id = 3'")
    _ = output("new load -", output("db ask 'list *'"))

    loader = start_command("db load -")
    loader.type_text("id\n4\n")
    expect loader.wait_for_exit(1s) is none
    move("db", "old")
    move("new", "db")
    loader.close_input()

    expect loader.wait_for_exit(1m) == 0 and loader.stdout() == "loaded 1 row\n"
    expect output("db ask 'list *'") == "id\n1\n2\n"
    expect output("old ask 'list *'") == "id\n1\n2\n4\n"
  })
}

test "whenever a database is replaced, a command finishes on its own or exits with 3"
    with scenarios {
  command = each(Concurrent.all.map(other => other.arguments) + ["db ask 'list * where id = 3'"])
  way = each(Replacement.all)
  with_scan_under_way(() => {
    // This one has queries with the same ids, and files with the same names.
    _ = output(create.replace("db", "new"))
    for _ in 0..2 { _ = output("new load -", rejected_queue) }
    _ = output("new delete 'where id = 1'")
    for _ in 0..4 { _ = output("new ask 'total max(id)'") }

    (before, other) = (tree_at("db"), tree_at("new"))
    undisturbed = run_command(command)
    after = tree_at("db")
    for operation in opening_operations + 1..Int.max_value() {
      fill("db", before)
      (outcome, replaced) = sim.pause_at_file_operation(
        operation,
        1m,
        () => run_command(command),
        _ => {
          if way is :moved { move("db", "old") }
          if way is :removed { by_hand(() => io.remove_tree("db")) }
          fill("db", other)
        },
      )

      if replaced is none { break }
      expect tree_at("db") == other
      if way is :moved {
        expect outcome == undisturbed and tree_at("old") == after
        by_hand(() => io.remove_tree("old"))
      } else {
        expect outcome == undisturbed or outcome.exit_code == 3 and outcome.stdout == ""
      }
    }
  })
}
