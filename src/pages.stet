// Reads the table's pages. A page is the unit that the scan reads: some consecutive rows, packed.
import ./catalog { Catalog }
import ./files { Blocks, Database }
import ./page { Page }

pub type Pages { pub readonly catalog: Catalog }

pub fn Pages.new(take catalog: Catalog) -> Pages { Pages { catalog } }

// Adds a block for each of these pages. If one is damaged, those before it have been added.
pub fn Pages.read(self, database: Database, numbers: [Size], edit blocks: Blocks) {
  for number in numbers {
    database.read_block<Page>(@catalog.pages[number]).rows().pack(edit blocks.bytes)
    blocks.end_block()
  }
}
