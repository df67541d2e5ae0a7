// Which order is chosen.
import json { Json }
import ./orders { Order }

pub type Ledger { pub readonly chosen: Order? = none }

pub Ledger is Json

pub fn Ledger.new() -> Ledger { Ledger {} }

// None sets the chosen order aside.
pub fn Ledger.choose(edit self, order: Order?) {
  claim @chosen == order

  @chosen = order
}
