// Files that are damaged or can't be read.
import server/scenarios { CommandResult, read_file_bytes, remove_file, run_command, write_file }
import ../main { damaged, fees, fees_answer, output, with_table }

fn flip_bit(path: Str, at: Size) {
  var contents = read_file_bytes(path) else panic("the file exists")
  contents[at % contents.size] ^= 1
  write_file(path, contents)
}

table StoredFile | path: Str    | reader: Str {
  catalog        | "catalog"    | "describe"
  progress       | "progress"   | "status"
  pages          | "pages/0"    | "ask 'total count'"
  findings       | "findings/0" | "answer 1"
}

test "a changed or missing byte in any file is noticed" (file: StoredFile, at: u16, is_cut: Bool)
    with scenarios {
  with_table(() => {
    _ = output("db ask {fees}")
    path = "db/{file.path}"
    contents = read_file_bytes(path) else panic("the file exists")
    if is_cut { write_file(path, contents[..at % contents.size]) } else { flip_bit(path, at) }
    expect run_command("db {file.reader}") == damaged(file.path)
  })
}

test "a damaged page fails only the queries that need it" with scenarios {
  with_table(() => {
    _ = output("db submit {fees}")
    _ = output("db load queue.csv")
    _ = output("db submit {fees}")
    flip_bit("db/pages/4", 20)
    _ = output("db run")
    expect output("db answer 1") == fees_answer
    expect run_command("db answer 2") == damaged("pages/4")
    expect output("db status").contains("2   failed")
  })
}

test "a damaged index refuses the search" with scenarios {
  with_table(() => {
    flip_bit("db/indexes/0", 5)
    expect run_command("db ask 'list * where id = 1'") == damaged("indexes/0")
  })
}

test "a catalog that's older than the queries counts as damaged" with scenarios {
  with_table(() => {
    older = read_file_bytes("db/catalog") else panic("the load wrote it")
    _ = output(each("db load queue.csv", "db delete 'where id = 1'"))
    _ = output("db submit {fees}")
    write_file("db/catalog", older)
    expect run_command("db run") == damaged("catalog")
  })
}

test "a page that can't be read for now leaves its queries waiting" with scenarios {
  with_table(() => {
    pages = read_file_bytes("db/pages/0") else panic("the load wrote it")
    remove_file("db/pages/0")
    expect run_command("db ask {fees}").exit_code == 3
    write_file("db/pages/0", pages)
    _ = output("db run")
    expect output("db answer 1") == fees_answer
  })
}

test "a page that can't be read doesn't hold up those who don't need it" with scenarios {
  with_table(() => {
    _ = output("db load -", "id,client,status,fee,due\n8,Gray,open,1,2027-04-15\n")
    _ = output("db submit {fees} 'list client where id = 8'")
    remove_file("db/pages/4")
    expect output("db ask 'list client where id = 5'") == "client\nEvans\n"
    expect run_command("db run")
      == CommandResult { exit_code: 3, stderr: "sharescan: db/pages/4: no such file or folder\n" }
  })
}
