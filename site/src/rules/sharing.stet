// How one period's installment of a bill is split among the haulers.
import ./book { Book, has_hauler }
import ./records { HaulerId, Installment, Kind, Load, Money }

// `weight` is what the hauler's part is in proportion to (see `weight_of`). It's 0 if they have no
// part in this bill.
pub data Share { hauler: HaulerId, weight: Int, amount: Money }

// `amount` is the installment's, which is all of a bill that isn't spread. There's a share for each
// of the book's haulers, in the book's order.
pub type Split {
  pub readonly installment: Installment,
  pub readonly amount: Money,
  pub readonly shares: List<Share>,
  pub readonly left_to_owner: Money,
}
  // An installment's parts add up to it, to the cent, and nobody's part is negative.
  claim @shares.sum(share => share.amount.units) + @left_to_owner.units == @amount.units
  claim @left_to_owner >= 0 and every share in @shares { share.amount >= 0 }
  claim every share in @shares { share.weight != 0 or share.amount == 0 }

// Whether a load gives its hauler a part in an installment.
pub spec fn counts_toward(book: Book, installment: Installment, load: Load) -> Bool {
  installment.period.has(load.date)
    and book.records.road.is_crossed(installment.cost.stretch, load)
    and (if installment.cost.kind is :bridge(old_limit) { load.gross > old_limit })
}

pub spec fn has_part_in(book: Book, installment: Installment, hauler: HaulerId) -> Bool {
  any load in book.records.loads {
    load.hauler == hauler and counts_toward(book, installment, load)
  }
}

pub fn counted_loads(book: Book, installment: Installment) -> List<Load> {
  claim result == book.records.loads.filter(load => counts_toward(book, installment, load))

  catchment = book.records.road.catchment(installment.cost.stretch, installment.period)
  book.records.loads.filter(load => catchment.has(load) and needs(load, installment.cost.kind))
}

pub fn needs(load: Load, kind: Kind) -> Bool {
  match kind {
    :upkeep | :wear => true
    :bridge(old_limit) => load.gross > old_limit
  }
}

// Upkeep is the same for every user, wear goes by hundredths of a tonne of timber, and a bridge
// upgrade by the number of heavy loads.
pub fn weight_of(kind: Kind, counted: [Load], hauler: HaulerId) -> Int {
  claim result >= 0
  claim (result > 0) == counted.any(load => load.hauler == hauler)

  spec theirs = counted.filter(load => load.hauler == hauler)
  claim if kind is :upkeep { result <= 1 }
  claim if kind is :wear { result == theirs.sum(load => load.timber.units) }
  claim if kind is :bridge(_) { result == theirs.size }

  match kind {
    :upkeep => if counted.any(load => load.hauler == hauler) { 1 } else { 0 }
    :wear => counted.sum(load => if load.hauler == hauler { load.timber.units } else { 0 })
    :bridge(_) => counted.count(load => load.hauler == hauler)
  }
}

// Whether `part` is less than a cent from `weight / whole` of `amount`.
pub spec fn is_within_a_cent(part: Money, amount: Money, weight: Int, whole: Int) -> Bool {
  -whole < part.units * whole - amount.units * weight < whole
}

pub fn split(book: Book, installment: Installment) -> Split {
  spec haulers = book.records.haulers
  spec loads = book.records.loads
  spec whole = result.shares.sum(share => share.weight)

  claim result.installment == installment and result.amount == installment.amount()
  claim result.shares.size == haulers.size
  claim every at, share in result.shares { share.hauler == haulers[at].id }

  // Nobody pays for a road that their loads never crossed in the period, or for a bridge that their
  // trucks didn't need.
  claim every share in result.shares {
    if share.amount != 0 or share.weight != 0 {
      any load in loads {
        load.hauler == share.hauler and counts_toward(book, installment, load)
      }
    }
  }

  // Everyone whose loads do count has a weight in it.
  claim every share in result.shares {
    (share.weight > 0) == has_part_in(book, installment, share.hauler)
  }

  // The owner has all of a bill that no load counts toward, and none of any other.
  claim result.left_to_owner
    == if loads.any(load => counts_toward(book, installment, load)) { 0 } else { result.amount }

  // Each hauler's part is in proportion to their weight, as nearly as whole cents allow.
  claim every share in result.shares {
    share.weight == weight_of(installment.cost.kind, counted_loads(book, installment), share.hauler)
  }

  claim if result.left_to_owner == 0 and result.amount > 0 {
    every share in result.shares {
      is_within_a_cent(share.amount, result.amount, share.weight, whole)
    }
  }

  counted = counted_loads(book, installment)

  // Every load's hauler is in the book, so a load that counts gives someone a weight.
  prove every load in loads { has_hauler(book.records, load.hauler) }

  split_among(book.records.haulers.map(hauler => hauler.id), installment, counted)
}

// `counted` has the loads that count toward the installment.
pub fn split_among(haulers: [HaulerId], installment: Installment, counted: [Load]) -> Split {
  spec whole = result.shares.sum(share => share.weight)

  claim result.installment == installment and result.amount == installment.amount()
  claim result.shares.size == haulers.size
  claim every at, share in result.shares {
    share.hauler == haulers[at]
      and share.weight == weight_of(installment.cost.kind, counted, haulers[at])
  }

  claim result.left_to_owner
    == if result.shares.any(share => share.weight > 0) { 0 } else { result.amount }
  claim if result.left_to_owner == 0 and result.amount > 0 {
    every share in result.shares {
      is_within_a_cent(share.amount, result.amount, share.weight, whole)
    }
  }

  weights = haulers.map(hauler => weight_of(installment.cost.kind, counted, hauler))
  prove weights.size == haulers.size
  amount = installment.amount()
  (amounts, left_to_owner) = match amount.split_by_weights(weights) {
    some(parts) => (parts, Money.units(0))
    none => (List.filled(weights.size, Money.units(0)), amount)
  }

  var shares = List<Share>()
  for at, hauler in haulers {
    invariant shares.map(it => it.hauler) == haulers[..at]
    invariant shares.map(it => it.weight) == weights[..at]
      and shares.map(it => it.amount) == amounts[..at]
    invariant shares.sum(it => it.amount.units) == amounts[..at].sum(it => it.units)
    invariant shares.sum(it => it.weight) == weights[..at].sum()

    shares.push(Share { hauler, weight: weights[at], amount: amounts[at] })
  }

  Split { installment, amount, shares, left_to_owner }
}

pub fn Split.total_weight(self) -> Int { @shares.sum(share => share.weight) }
