// The road on one day: stretches that branch outward from the mill, and the route that a load takes
// over them.
import json { Json }

pub type StretchId = distinct Int

// A stretch with no `parent` starts at the mill. `site` names the cutting site at its far end.
pub data Stretch { key id: StretchId, name: Text, parent: StretchId? = none, site: Text? = none }
pub Stretch is Json

// Each stretch comes after the one that it branches from, so the road can't run in a circle.
pub data Road { stretches: List<Stretch> = [] } where runs_outward(stretches)

fn runs_outward(stretches: [Stretch]) -> Bool {
  claim result == every at in 0..stretches.size {
    (every earlier in 0..at { stretches[earlier].id != stretches[at].id })
      and (stretches[at].parent is none
        or any earlier in 0..at { stretches[at].parent == stretches[earlier].id })
  }

  for at, stretch in stretches {
    if stretches[..at].any(earlier => earlier.id == stretch.id) { return false }
    parent = stretch.parent else continue
    if not stretches[..at].any(earlier => earlier.id == parent) { return false }
  }

  true
}

// Returns none if an id repeats, or a stretch comes before the one that it branches from.
pub fn Road.of(take stretches: List<Stretch>) -> Road? {
  if runs_outward(stretches) { Road { stretches } } else { none }
}

pub fn Road.find(self, id: StretchId) -> Stretch? {
  @stretches.first_where(stretch => stretch.id == id)
}

// The stretches that branch from `parent`, or from the mill if that's none.
pub fn Road.branches(self, parent: StretchId?) -> List<Stretch> {
  @stretches.filter(stretch => stretch.parent == parent)
}

// The stretches that a load crosses from the far end of `start` to the mill, in that order.
pub fn Road.route(self, start: StretchId) -> List<Stretch> {
  claim result.is_empty() == not @stretches.any(stretch => stretch.id == start)
  claim every stretch in result { @stretches.has(stretch) }
  claim if not result.is_empty() {
    result[0].id == start and result[result.size - 1].parent is none
  }

  claim every at in 1..result.size { result[at - 1].parent == result[at].id }

  var route = List<Stretch>(), next: StretchId? = start
  for at, stretch in reverse @stretches {
    invariant next == if route.is_empty() { some(start) } else { route[route.size - 1].parent }
    invariant route.is_empty()
      or next is none
      or any earlier in 0..at { next == @stretches[earlier].id }

    if next == stretch.id {
      route.push(stretch)
      next = stretch.parent
    }
  }

  route
}

// The same, without the names, which can be corrected at any time.
pub fn Road.way_from(self, start: StretchId) -> List<StretchId> {
  @route(start).map(stretch => stretch.id)
}

// Whether a load from the far end of `start` crosses `stretch` on its way to the mill.
pub fn Road.leads_over(self, start: StretchId, stretch: StretchId) -> Bool {
  @route(start).any(crossed => crossed.id == stretch)
}

// A load crosses a stretch just if it starts there, or crosses one of that stretch's branches. The
// claims about who pays all rest on `leads_over`, so this pins down what it means.
pub proof fn a_load_comes_from_a_branch(road: Road, start: StretchId, stretch: Stretch) {
  require road.stretches.has(stretch)
  claim road.leads_over(start, stretch.id)
    == (start == stretch.id or any branch in road.stretches {
      branch.parent == stretch.id and road.leads_over(start, branch.id)
    })
}

// The stretches whose loads cross this one: itself, and all that branch from it at any depth.
pub fn Road.beyond(self, stretch: StretchId) -> List<StretchId> {
  claim every start: StretchId { result.has(start) == @leads_over(start, stretch) }

  @stretches.map(start => start.id).filter(start => @leads_over(start, stretch))
}
