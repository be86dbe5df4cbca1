// What the first version of this program saved, which databases may still hold.
import bitset { BitSet }
import bytes { Bytes }
import ./files { Damaged, Extent }
import ./work { Work }

pub data ProgressV1 {
  tickets: Map<Int, TicketV1> = Map(),
  next_id: Int = 1,
  position: Size = 0,
  work: Work = Work {},
}

pub ProgressV1 is Bytes

pub data TicketV1 {
  text: Text,
  state: StateV1,
  pages_needed: Size,
  pages_skipped: Int,
  findings: List<Extent> = [],
}

pub type StateV1 = waiting(WaiterV1) | done | canceled | failed(Damaged)
pub data WaiterV1 { id: Int, pending: BitSet, wait_limit: Size, waited: Size = 0 }
