// What a database's table consists of.
import bytes { Bytes }
import io
import ./files { Database }
import ./refusal { Refusal }
import ./schema { Schema }

const file_name = "catalog"

pub type PageRows = Int where it >= 1, "has to be at least 1"

pub data Catalog { schema: Schema, page_rows: PageRows }

pub Catalog is Bytes { is_saved = true }

pub fn create(database: Database, empty: Catalog) {
  io.make_folders(database.folder)
  _lock = io.lock("{database.folder}/")
  if database.has(file_name) { fail Refusal { message: "there's already a database there" } }
  empty.save(database)
}

pub fn Catalog.read(database: Database) -> Catalog {
  if not database.has(file_name) { fail Refusal { message: "there's no database there" } }
  database.read<Catalog>(file_name)
}

pub fn Catalog.save(self, database: Database) { database.save(file_name, self) }
