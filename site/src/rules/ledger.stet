// Which order is chosen, and the pot and the photo that each filled one holds.
import json { Json }
import ./album { Photo, beats }
import ./dishes { Place }
import ./nap { Nap }
import ./orders { Order, is_as_ordered }
import ./pots { Pot }
import ./support { Percent }

// The pot is as it stood for the photo.
pub data Delivery { pot: Pot, photo: Photo }
Delivery is Json

pub type Ledger {
  pub readonly chosen: Order? = none,
  pub readonly filled: Map<Order, Delivery> = Map(),
}
  // No two orders hold exactly the same pot. `offer` also refuses one that only differs by
  // rounding, but two of those may be in a save, which still has to load.
  // allow(slow-guard): there are only eight orders.
  claim every order, held in @filled {
    every other, also_held in @filled {
      order == other or not held.pot.is_exact_twin_of(also_held.pot)
    }
  }

  // A filled order stays filled, and keeps its pot and its photo unless its score rises.
  claim every method {
    every order, earlier in old @filled {
      @filled.get(order) is some(now)
        and (identical(now, earlier) or now.photo.support > earlier.photo.support)
    }
  }

  // It takes a nap to change what any order holds.
  claim every method except [offer] { identical(@filled, old @filled) }

pub Ledger is Json

pub fn Ledger.new() -> Ledger { Ledger {} }

// None sets the chosen order aside.
pub fn Ledger.choose(edit self, order: Order?) {
  claim @chosen == order

  @chosen = order
}

pub fn Ledger.score(self, order: Order) -> Percent? { @filled.get(order)?.photo.support }

pub fn Ledger.deliveries_to(self, place: Place) -> List<Delivery> {
  Order.all.filter(order => order.place == place).filter_map(order => @filled.get(order))
}

// The order that holds this pot, wherever it now stands. If several do, it's not the chosen one.
pub fn Ledger.holder(self, pot: Pot) -> Order? {
  claim if result is some(order) {
    @filled.get(order) is some(held) and held.pot.is_twin_of(pot)
  }

  claim if result is none or result == @chosen {
    every order, held in @filled { result == order or not held.pot.is_twin_of(pot) }
  }

  var found: Order? = none
  for order, held in @filled {
    if not held.pot.is_twin_of(pot) { continue }
    if @chosen != order { return order }
    found = order
  }

  found
}

// Whether this is the nap that the box to grow into asks for first.
pub fn Ledger.counts_as_first(self, nap: Nap) -> Bool {
  claim result == (@chosen == :box and nap.dinners == 0 and nap.photo.support >= 70)

  @chosen == :box and nap.dinners == 0 and nap.photo.support >= orders.first_nap_support
}

// Whether the nap fills the chosen order, or does better than the one that filled it.
pub fn Ledger.wants(self, nap: Nap) -> Bool {
  claim result == (@chosen is some(order) and earns(self, order, nap))

  order = @chosen else return false
  beats(nap.photo.support, @score(order))
    and nap.fitting().suits(order)
    and (@holder(nap.pot) else order) == order
}

// The nap meets all of the order's conditions, beats its score, and isn't in another order's pot.
spec fn earns(ledger: Ledger, order: Order, nap: Nap) -> Bool {
  is_as_ordered(order, nap.pot, nap.dinners, nap.photo.support, nap.has_slid_in)
    and every other, held in ledger.filled {
      if other == order {
        nap.photo.support > held.photo.support
      } else {
        not held.pot.is_twin_of(nap.pot)
      }
    }
}

// Returns the order if this is the first nap to fill it.
pub fn Ledger.offer(edit self, nap: Nap) -> Order? {
  // The chosen order takes the nap's own pot and photo if it earns that, and nothing else changes.
  claim every order: Order {
    if old @chosen == order and earns(old self, order, nap) {
      @filled.get(order) is some(held)
        and identical(held.pot, nap.pot)
        and identical(held.photo, nap.photo)
    } else {
      identical(@filled.get(order), (old @filled).get(order))
    }
  }

  claim @chosen == old @chosen
  claim every order: Order {
    (result == order) == (@filled.has(order) and not (old @filled).has(order))
  }

  order = try @chosen
  if not @wants(nap) { return none }
  is_first = not @filled.has(order)
  @filled[order] = Delivery { pot: nap.pot, photo: nap.photo }
  if is_first { order } else { none }
}
