// Compares an imagined period with the real one, payer by payer.
import ./records { Money }
import ./road { Stretch }
import ./settlement { Settlement, Tally, cents_borne, no_loads_no_charge, stretches_add_up }
import ./what_if { Scenario, imagine }

// How one payer's share changes. `hauler` is their place in the imagined book, or none for the
// owner, and `by_stretch` has the stretches where it changes.
pub data Shift { hauler: Size?, before: Money, after: Money, by_stretch: List<(Stretch, Money)> }

// Returns a shift for each hauler, and then the owner's.
pub fn compare(real: Settlement, imagined: Settlement) -> List<Shift> {
  spec road = imagined.book.records.road
  spec payers = imagined.book.records.haulers.size
  spec keeps_the_road = road.has_all_of(real.book.records.road)

  claim result.size == payers + 1
  claim every at, shift in result {
    shift.hauler == if at < payers { some(at) } else { none }
  }

  claim every shift in result {
    shift.after.units == cents_borne(imagined.splits, shift.hauler)
  }

  claim if keeps_the_road {
    every shift in result { shift.before.units == cents_borne(real.splits, shift.hauler) }
  }

  // A hauler who has no loads, as when they've gone, would pay nothing.
  claim every at, hauler in imagined.book.records.haulers {
    result[at].after == 0 or any load in imagined.book.records.loads { load.hauler == hauler.id }
  }

  // Each change is that payer's on that stretch, and together they're the whole difference.
  claim every shift in result {
    every (stretch, change) in shift.by_stretch {
      change != 0
        and change.units
          == imagined.cents_on(stretch.id, shift.hauler) - real.cents_on(stretch.id, shift.hauler)
    }
  }

  claim every shift in result {
    shift.by_stretch.sum(((_, change)) => change.units) == shift.after.units - shift.before.units
  }

  stretches = imagined.book.records.road.stretches
  tallies = stretches.map(it => StretchTallies {
    stretch: it,
    before: real.tally_on(it.id),
    after: imagined.tally_on(it.id),
  })

  hauler_count = imagined.book.records.haulers.size

  // A tally has what each payer bears on its stretch.
  prove every payer: Size? {
    every it in tallies {
      it.before.part_of(payer).units == real.cents_on(it.stretch.id, payer)
    }
  }

  prove every payer: Size? {
    every it in tallies {
      it.after.part_of(payer).units == imagined.cents_on(it.stretch.id, payer)
    }
  }

  prove every payer: Size? {
    tallies.sum(it => it.before.part_of(payer).units)
      == stretches.sum(it => real.cents_on(it.id, payer))
  }

  prove every payer: Size? {
    tallies.sum(it => it.after.part_of(payer).units)
      == stretches.sum(it => imagined.cents_on(it.id, payer))
  }

  // What they bear on the stretches adds up to what they bear in all.
  prove every payer: Size? {
    stretches.sum(it => imagined.cents_on(it.id, payer)) == cents_borne(imagined.splits, payer)
  } by {
    stretches_add_up(imagined, road, payer)
  }

  prove every payer: Size? {
    if keeps_the_road {
      stretches.sum(it => real.cents_on(it.id, payer)) == cents_borne(real.splits, payer)
    }
  } by {
    stretches_add_up(real, road, payer)
  }

  prove every at, hauler in imagined.book.records.haulers {
    cents_borne(imagined.splits, at) == 0
      or any load in imagined.book.records.loads { load.hauler == hauler.id }
  } by {
    no_loads_no_charge(imagined, at)
  }

  List.filled_by(
    hauler_count + 1,
    at => shift_for(tallies, if at < hauler_count { at } else { none }),
  )
}

data StretchTallies { stretch: Stretch, before: Tally, after: Tally }

fn shift_for(tallies: [StretchTallies], payer: Size?) -> Shift {
  claim result.hauler == payer
  claim result.before.units == tallies.sum(it => it.before.part_of(payer).units)
  claim result.after.units == tallies.sum(it => it.after.part_of(payer).units)
  claim every (stretch, change) in result.by_stretch {
    change != 0 and any it in tallies {
      it.stretch == stretch
        and change.units == it.after.part_of(payer).units - it.before.part_of(payer).units
    }
  }

  claim result.by_stretch.sum(((_, change)) => change.units)
    == result.after.units - result.before.units

  changes = tallies.map(it => (it.stretch, it.after.part_of(payer) - it.before.part_of(payer)))
  Shift {
    hauler: payer,
    before: tallies.sum(it => it.before.part_of(payer)),
    after: tallies.sum(it => it.after.part_of(payer)),
    by_stretch: changes.filter(((_, change)) => change != 0),
  }
}

// What if starts from the figures on the Road screen's cards.
pub proof fn what_if_starts_from_the_cards(real: Settlement, scenario: Scenario) {
  claim if imagine(real, scenario) returns imagined
      and compare(real, imagined) returns shifts
      and real.whole_tally() returns cards {
    every shift in shifts { shift.before == cards.part_of(shift.hauler) }
  }
}
