// What staff can do with their queries.
import bitset { BitSet }
import ./catalog { Catalog }
import ./files { Database }
import ./parser
import ./progress

// Queues all of the queries or none, and returns their ids. Each covers the pages that exist now.
pub fn submit(database: Database, texts: [Text], wait_limit: Size) -> List<Int> {
  catalog = Catalog.read(database)
  for text in texts { _ = parser.parse(text, catalog.schema) }
  pages = BitSet.new().complement(catalog.pages.size)
  progress.change(database, (edit record) => {
    texts.map(text => record.admit(text, pages, wait_limit))
  })
}
