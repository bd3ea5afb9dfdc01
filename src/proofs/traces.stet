// Why a trace can be trusted wherever nothing has changed since it was made.
part of traces

spec fn is_step(step: u8, from: Cell, to: Cell) -> Bool {
  to.x == from.x +% steps[step].x
    and to.y == from.y +% steps[step].y
    and to.z == from.z +% steps[step].z
}

spec fn are_steps_of(traced: [u8], route: [Cell]) -> Bool {
  opaque

  traced.size < route.size
    and every index, step in traced { is_step(step, route[index], route[index + 1]) }
}

// Where a leg starts, in a route of some size.
spec fn start_of(legs: [Leg], number: Int, size: Int) -> Int {
  if 0 < number <= legs.size { size - legs[number - 1].after } else { 0 }
}

spec fn are_legs_of(legs: [Leg], homes: [Int]) -> Bool {
  opaque

  every number, leg in legs {
    start = start_of(legs, number, homes.size)
    0 <= start < homes.size - leg.after
      and every index in start..homes.size - leg.after { homes[index] == leg.position }
  }
}

// Traces stay true through an edit, if they doubt each position where it could affect a spot, and
// each that has another chunk or none.
pub proof fn traces_stay_true(
  before: Terrain,
  after: Terrain,
  corner: Cell,
  lines: Int,
  creature: Creature,
  were: Traces,
  traces: Traces,
) {
  require differ_only_in(before, after, corner, lines),
    were.are_true_to(before, creature),
    traces.are_staler_than(were)
  require every position in 0..before.chunks.size {
    key = before.chunks.key_at(position)
    traces.doubt(position)
      or position < after.chunks.size
        and after.chunks.key_at(position) == key
        and every z in 0..chunk_side { not is_touched(creature, key, z, corner, lines) }
  }

  claim traces.are_true_to(after, creature)

  prove every _, trace in traces.by_goal {
    is_true_path(trace.path, trace.found, traces.changed, after, creature)
  } by {
    prove is_true_path(trace.path, trace.found, were.changed, before, creature)
    prove every index, spot in trace.path.spots {
      home = trace.path.homes[index]
      has_changed(traces.changed, home, trace.found)
        or 0 <= home < after.chunks.size
          and after.chunks.key_at(home) == chunk_of(spot.x, spot.z)
          and can_pass(after, creature, spot, peak(trace.path.spots, index))
    } by {
      prove not traces.doubt(trace.path.homes[index])
      still_passes(before, after, corner, lines, creature, spot, peak(trace.path.spots, index))
    }
  }
}

pub proof fn staler_is_true(were: Traces, traces: Traces, terrain: Terrain, creature: Creature) {
  require were.are_true_to(terrain, creature), traces.are_staler_than(were)
  claim traces.are_true_to(terrain, creature)
}

proof fn still_passes(
  before: Terrain,
  after: Terrain,
  corner: Cell,
  lines: Int,
  creature: Creature,
  spot: Cell,
  top: Int,
) {
  require differ_only_in(before, after, corner, lines), can_pass(before, creature, spot, top)
  require not is_touched(creature, chunk_of(spot.x, spot.z), spot.z & 15, corner, lines)
  claim can_pass(after, creature, spot, top)
}

pub proof fn good_route_joins_loaded_columns(terrain: Terrain, creature: Creature, route: [Cell]) {
  require is_good_along_axes(terrain, creature, route)
  claim joins_loaded_columns(terrain, route)
}

spec fn path_of(terrain: Terrain, route: [Cell]) -> Path {
  Path {
    spots: route,
    homes: route.map(spot => terrain.chunks.position(chunk_of(spot.x, spot.z)) else -1),
  }
}

proof fn good_path_is_true(
  path: Path,
  found: Int,
  changed: [Int],
  terrain: Terrain,
  creature: Creature,
) {
  require is_good_along_axes(terrain, creature, path.spots),
    identical(path, path_of(terrain, path.spots))
  claim is_true_path(path, found, changed, terrain, creature)
}

pub proof fn vouched_is_good(
  traces: Traces,
  terrain: Terrain,
  creature: Creature,
  route: [Cell],
  index: Int,
) {
  require traces.are_true_to(terrain, creature), traces.vouch_for(route, index)
  claim can_get_to(terrain, creature, route, index)

  trace = traces.by_goal[route[route.size - 1]]
  at = trace.path.spots.size - route.size + index
  prove is_true_path(trace.path, trace.found, traces.changed, terrain, creature)
  prove route[index] == trace.path.spots[at]
    and can_pass(terrain, creature, route[index], peak(trace.path.spots, at))
  if index > 0 {
    prove route[index - 1] == trace.path.spots[at - 1]
      and can_pass(terrain, creature, route[index - 1], peak(trace.path.spots, at - 1))
  }
}

// A route that has the same goal and the same last steps as another is the end of it.
proof fn same_steps_same_spots(route: [Cell], traced: [u8], spots: [Cell], from: Int) {
  spec skipped = spots.size - route.size

  require 0 <= from < route.size <= spots.size,
    traced.size == spots.size - 1,
    route[route.size - 1] == spots[spots.size - 1]
  require are_steps_of(traced, spots), are_steps_of(traced[skipped..], route)
  decreases route.size - from

  claim every index in from..route.size { route[index] == spots[skipped + index] }

  if from < route.size - 1 { same_steps_same_spots(route, traced, spots, from + 1) }
}
