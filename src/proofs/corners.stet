// Why a cut route is good, and has no corner left that could be cut.
part of corners

// Whether the spots so far end just before an index of the route, or at a corner that's cut to it.
// The step to that index then makes no corner that could be cut.
spec fn leads_to(
  terrain: Terrain,
  creature: Creature,
  spots: [Cell],
  route: [Cell],
  index: Int,
) -> Bool {
  if spots.size == 0 { return index == 0 }
  last = spots[spots.size - 1]
  0 < index <= route.size
    and spots[0] == route[0]
    and if rules.can_cut(terrain, creature, route, index - 2) and last == route[index - 2] {
      true
    } else {
      last == route[index - 1]
        and not rules.can_cut(terrain, creature, route, index - 1)
        and (index == route.size
          or not rules.can_cut(terrain, creature, spots + [route[index]], spots.size - 2))
    }
}

proof fn stays_good_and_cut(
  terrain: Terrain,
  creature: Creature,
  spots: [Cell],
  route: [Cell],
  index: Int,
) {
  require 0 <= index < route.size, are_good(terrain, creature, route, 0, route.size)
  require are_good(terrain, creature, spots, 0, spots.size), is_fully_cut(terrain, creature, spots)
  require leads_to(terrain, creature, spots, route, index)

  spec longer = spots + [route[index]]
  claim are_good(terrain, creature, longer, 0, longer.size)
  claim is_fully_cut(terrain, creature, longer)
  claim leads_to(
    terrain,
    creature,
    longer,
    route,
    index + if rules.can_cut(terrain, creature, route, index) { 2 } else { 1 },
  )
}
