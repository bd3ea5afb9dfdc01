// Remembers the latest long routes, at about a byte a step, and when each chunk last changed.
//
// A game checks what's left of each route again and again. Comparing that with its trace is much
// quicker than looking up every spot, and shows that it's still good wherever nothing has changed
// since it was found. A trace is only a shortcut, so losing one changes no answer.
part proofs/traces

import ./geometry { Cell, Side, chunk_of, chunk_side }
import ./movement { Creature }
import ./proofs/edits { differ_only_in, is_touched }
import ./rules {
  are_side_by_side, can_get_to, can_stand, is_clear, is_good_along_axes, is_in_reach, is_supported,
}
import ./tables { tabulate }
import ./terrain { Terrain, neighbor_is_beside }

// A shorter route is as quick to check as its trace is to find.
const shortest_traced = 24

// The oldest traces are dropped to stay within this many bytes for each loaded chunk, or for 256 of
// them in a small world. That's a few percent of what a layer takes anyway.
const bytes_per_chunk = 64
const least_chunks = 256
const bytes_per_trace = 160

// The spots of a route that are in the chunk at one position. `after` is how many follow them.
type Leg { position: u32, after: u32 }

// A step is 4 * (its rise + 32) + its Side. The route was good at the time `found`.
type Trace { steps: List<u8>, legs: List<Leg>, found: Int, path: ProofOnly<Path> }
  claim @steps.size == @path.spots.size - 1 and @path.homes.size == @path.spots.size
  claim are_steps_of(@steps, @path.spots)
  claim are_legs_of(@legs, @path.homes) and @legs.size > 0 and @legs[@legs.size - 1].after == 0

// The route that a trace was made from, and the position that each spot's chunk had then.
spec data Path { spots: List<Cell>, homes: List<Int> }

const steps: [Cell; 256] =
  tabulate(step => Cell(Side.all[step % 4].dx, step / 4 - 32, Side.all[step % 4].dz))

type Receipt { goal: Cell, found: Int, bytes: Size }

// Only the latest trace to each goal is kept. The receipts are in order of time, and `bytes` is
// their total. `changed` has a time for each position that a chunk has had.
pub type Traces {
  by_goal: Map<Cell, Trace> = Map(),
  receipts: Deque<Receipt> = Deque(),
  bytes: Size = 0,
  changed: List<Int> = [],
  now: Int = 0,
}
  claim @now >= 0 and every time in @changed { time <= @now }
  claim every goal, trace in @by_goal { trace.found <= @now and trace.path.spots.last() == goal }

// Whether each remembered route is still good in the chunks that haven't changed since it was
// found.
pub spec fn Traces.are_true_to(self, terrain: Terrain, creature: Creature) -> Bool {
  opaque

  every _, trace in @by_goal {
    is_true_path(trace.path, trace.found, @changed, terrain, creature)
  }
}

spec fn is_true_path(
  path: Path,
  found: Int,
  changed: [Int],
  terrain: Terrain,
  creature: Creature,
) -> Bool {
  opaque

  path.homes.size == path.spots.size and every index, spot in path.spots {
    home = path.homes[index]
    (index == 0
        or are_side_by_side(path.spots[index - 1], spot)
          and is_in_reach(creature, path.spots[index - 1], spot))
      and (has_changed(changed, home, found)
        or 0 <= home < terrain.chunks.size
          and terrain.chunks.key_at(home) == chunk_of(spot.x, spot.z)
          and can_pass(terrain, creature, spot, peak(path.spots, index)))
  }
}

spec fn has_changed(changed: [Int], position: Int, since: Int) -> Bool {
  0 <= position < changed.size and changed[position] > since
}

// The highest that the feet go over a spot, on the way in or the way out.
spec fn peak(route: [Cell], index: Int) -> Int {
  require 0 <= index < route.size

  max(route[index].y, max(route[max(index - 1, 0)].y, route[min(index + 1, route.size - 1)].y))
}

spec fn can_pass(terrain: Terrain, creature: Creature, spot: Cell, top: Int) -> Bool {
  opaque

  is_clear(terrain, creature, spot, top) and is_supported(terrain, creature, spot)
}

// Whether no trace vouches for the chunk at a position.
pub spec fn Traces.doubt(self, position: Int) -> Bool {
  opaque

  every _, trace in @by_goal { has_changed(@changed, position, trace.found) }
}

// Whether these are some other traces, with at least the same chunks in doubt.
pub spec fn Traces.are_staler_than(self, others: Traces) -> Bool {
  identical(@by_goal, others.by_goal)
    and others.changed.size <= @changed.size
    and every position, time in others.changed { time <= @changed[position] }
}

pub fn Traces.new() -> Traces {
  claim every terrain: Terrain {
    every creature: Creature { result.are_true_to(terrain, creature) }
  }

  Traces {}
}

// Notes that the spots at a position may have changed, or that another chunk or none is there now.
pub fn Traces.spoil(edit self, position: Size) {
  claim @are_staler_than(old self) and @doubt(position)
  claim every other: Int {
    if (old self).doubt(other) { @doubt(other) }
  }

  @now += 1
  @changed.grow_to(position + 1, 0)
  @changed[position] = @now
}

// The route has to be good now, with no diagonal step, and its first spot has to be in the chunk at
// this position.
pub fn Traces.record(edit self, terrain: Terrain, route: [Cell], position: u32) {
  proved require route.size == 0
    or terrain.chunks.position(chunk_of(route[0].x, route[0].z)) == Int(position)
  proved require joins_loaded_columns(terrain, route)
  claim every creature: Creature {
    if (old self).are_true_to(terrain, creature) and is_good_along_axes(terrain, creature, route) {
      @are_true_to(terrain, creature)
    }
  }

  if route.size < shortest_traced { return }
  @now += 1
  trace = trace_of(terrain, route, position, @now) else return
  bytes = bytes_per_trace + trace.steps.size + 8 * trace.legs.size
  @receipts.push_back(Receipt { goal: route[route.size - 1], found: @now, bytes })
  prove every creature: Creature {
    if is_good_along_axes(terrain, creature, route) {
      is_true_path(trace.path, trace.found, @changed, terrain, creature)
    }
  } by {
    good_path_is_true(trace.path, trace.found, @changed, terrain, creature)
  }

  @by_goal[route[route.size - 1]] = trace
  spec added = @by_goal
  @bytes += bytes
  while @bytes > bytes_per_chunk * max(terrain.chunks.size, least_chunks) {
    invariant every goal, kept in @by_goal { added.has(goal) and identical(added[goal], kept) }

    oldest = @receipts.pop_front() else panic("the receipts add up to the bytes")
    @bytes -= oldest.bytes
    if @by_goal.get(oldest.goal)?.found == oldest.found { @by_goal.swap_remove(oldest.goal) }
  }
}

// Whether a route goes from column to column, in loaded chunks.
pub spec fn joins_loaded_columns(terrain: Terrain, route: [Cell]) -> Bool {
  every index, spot in route {
    terrain.chunks.has(chunk_of(spot.x, spot.z))
      and (index == 0 or are_side_by_side(route[index - 1], spot))
  }
}

// Returns none if a jump or a drop is too long for its byte.
fn trace_of(terrain: Terrain, route: [Cell], start: u32, found: Int) -> Trace? {
  spec path = path_of(terrain, route)

  proved require route.size > 0, joins_loaded_columns(terrain, route), path.homes[0] == start
  claim if result is some(trace) { trace.found == found and identical(trace.path, path) }

  var traced = List.filled(route.size - 1, u8(0)), legs = List<Leg>(), position = start
  legs.reserve(route.size / 12)
  for index in 0..route.size - 1 {
    invariant are_legs_of(legs, path.homes) and 0 <= start_of(legs, legs.size, route.size) <= index
    invariant every done in start_of(legs, legs.size, route.size)..index + 1 {
      path.homes[done] == position
    }

    from = route[index]
    to = route[index + 1]
    side = 2 * Int(to.x == from.x) + Int(to.x + to.z > from.x + from.z)
    prove to.x == from.x + Side.all[side].dx and to.z == from.z + Side.all[side].dz
    traced[index] = try u8.of(4 * (to.y - from.y + 32) + side)
    prove is_step(traced[index], from, to)
    if leaves_chunk(from, to) {
      legs.push(Leg { position, after: u32(route.size - 1 - index) })
      position = terrain.neighbors[position][side]
    }
  }

  legs.push(Leg { position, after: 0 })
  legs.shrink_to_fit()
  Trace { steps: traced, legs, found, path: proof_only(path) }
}

inline fn leaves_chunk(from: Cell, to: Cell) -> Bool {
  claim result == (from.x >> 4 != to.x >> 4 or from.z >> 4 != to.z >> 4) by bits

  u64.wrap((from.x ^ to.x) | (from.z ^ to.z)) >= chunk_side
}

// The spots start..end of a route.
pub data Part { start: Size, end: Size }

// Returns the parts of a route that could have gone bad, in order. Each has the spots on both sides
// of any that changed. There's one, which is the whole route, unless that's the end of a traced
// one.
pub fn Traces.doubts(self, route: [Cell]) -> List<Part> {
  claim every part in result { part.start <= part.end <= route.size }
  claim every number in 0..result.size + 1 { @vouch_for_gap(route, result, number) }

  whole = Part { start: 0, end: route.size }
  if route.size < shortest_traced { return [whole] }
  trace = @by_goal.get(route[route.size - 1]) else return [whole]
  if not has_steps(route, trace.steps.last_items(route.size - 1)) { return [whole] }

  spec skipped = trace.path.spots.size - route.size
  proof same_steps_same_spots(route, trace.steps, trace.path.spots, 0)
  first = trace.legs.partition_point(leg => leg.after >= route.size)
  var start = 0, parts = List<Part>()
  for number in first..trace.legs.size {
    invariant start == max(start_of(trace.legs, number, trace.path.spots.size) - skipped, 0)
      and start <= route.size
    invariant every done in 0..parts.size { @vouch_for_gap(route, parts, done) }
    invariant every index in end_of(parts, parts.size)..start { @vouch_for(route, index) }
    invariant start == 0
      or start == route.size
      or start < end_of(parts, parts.size)
      or not has_changed(@changed, trace.path.homes[skipped + start - 1], trace.found)

    leg = trace.legs[number]
    end = route.size - leg.after
    prove start < end
      and every index in start..end { trace.path.homes[skipped + index] == leg.position }
    if @changed[leg.position] > trace.found {
      parts.push(Part { start: max(start - 1, 0), end: min(end + 1, route.size) })
    }

    start = end
  }

  parts
}

pub spec fn end_of(parts: [Part], count: Int) -> Int {
  if 0 < count <= parts.size { parts[count - 1].end } else { 0 }
}

// Whether they vouch for the spots between a part and the one before. Checking a part doesn't check
// the step to its first spot, so that's included. The last gap runs to the route's end.
pub spec fn Traces.vouch_for_gap(self, route: [Cell], parts: [Part], number: Int) -> Bool {
  end = if not 0 <= number < parts.size {
    route.size
  } else if parts[number].start == 0 {
    0
  } else {
    parts[number].start + 1
  }

  every index in end_of(parts, number)..end { @vouch_for(route, index) }
}

// Whether a route is the end of a traced one, and nothing has changed at a spot or the one before.
pub spec fn Traces.vouch_for(self, route: [Cell], index: Int) -> Bool {
  opaque

  goal = route.last() else return false
  trace = @by_goal.get(goal) else return false
  skipped = trace.path.spots.size - route.size
  0 <= index < route.size
    and skipped >= 0
    and trace.path.homes.size == trace.path.spots.size
    and every at in max(index - 1, 0)..index + 1 {
      route[at] == trace.path.spots[skipped + at]
        and not has_changed(@changed, trace.path.homes[skipped + at], trace.found)
    }
}

simd fn has_steps(route: [Cell], traced: [u8]) -> Bool {
  claim if result {
    traced.size == route.size - 1 and are_steps_of(traced, route)
  }

  if traced.size != route.size - 1 { return false }
  var wrong = 0
  for index, step in traced {
    route.prefetch(index + 48)
    from = route[index]
    to = route[index + 1]
    wrong = add_difference(wrong, from.x +% steps[step].x, to.x)
    wrong = add_difference(wrong, from.y +% steps[step].y, to.y)
    wrong = add_difference(wrong, from.z +% steps[step].z, to.z)
  }

  wrong == 0
}

// This does without a branch.
inline fn add_difference(wrong: Int, a: Int, b: Int) -> Int {
  claim (result == 0) == (wrong == 0 and a == b) by bits

  wrong | (a ^ b)
}
