// Remembers the latest long routes, at about a byte a step, and when each chunk last changed.
//
// A game checks what's left of each route again and again. Comparing that with its trace is much
// quicker than looking up every spot, and shows that it's still good wherever nothing has changed
// since it was found. A trace is only a shortcut, so losing one changes no answer.
import ./geometry { Cell, Side, chunk_side }
import ./tables { tabulate }
import ./terrain { Terrain }

// A shorter route is as quick to check as its trace is to find.
const shortest_traced = 24

// The oldest traces are dropped to stay within this many bytes for each loaded chunk, or for 256 of
// them in a small world. That's a few percent of what a layer takes anyway.
const bytes_per_chunk = 64
const least_chunks = 256
const bytes_per_trace = 160

// The spots of a route that are in the chunk at one position. `after` is how many follow them.
type Leg { position: u32, after: u32 }

// A step is 4 * (its rise + 32) + its Side. The route was good at the time `found`.
type Trace { steps: List<u8>, legs: List<Leg>, found: Int }

const steps: [Cell; 256] =
  tabulate(step => Cell(Side.all[step % 4].dx, step / 4 - 32, Side.all[step % 4].dz))

type Receipt { goal: Cell, found: Int, bytes: Size }

// Only the latest trace to each goal is kept. The receipts are in order of time, and `bytes` is
// their total. `changed` has a time for each position that a chunk has had.
pub type Traces {
  by_goal: Map<Cell, Trace> = Map(),
  receipts: Deque<Receipt> = Deque(),
  bytes: Size = 0,
  changed: List<Int> = [],
  now: Int = 0,
}

pub fn Traces.new() -> Traces { Traces {} }

// Notes that the spots at a position may have changed, or that another chunk or none is there now.
pub fn Traces.spoil(edit self, position: Size) {
  @now += 1
  @changed.grow_to(position + 1, 0)
  @changed[position] = @now
}

// The route has to be good now, and its first spot has to be in the chunk at this position.
pub fn Traces.record(edit self, terrain: Terrain, route: [Cell], position: u32) {
  if route.size < shortest_traced { return }
  @now += 1
  trace = trace_of(terrain, route, position, @now) else return
  bytes = bytes_per_trace + trace.steps.size + 8 * trace.legs.size
  @receipts.push_back(Receipt { goal: route[route.size - 1], found: @now, bytes })
  @by_goal[route[route.size - 1]] = trace
  @bytes += bytes
  while @bytes > bytes_per_chunk * max(terrain.chunks.size, least_chunks) {
    oldest = @receipts.pop_front() else panic("the receipts add up to the bytes")
    @bytes -= oldest.bytes
    if @by_goal.get(oldest.goal)?.found == oldest.found { @by_goal.swap_remove(oldest.goal) }
  }
}

// Returns none if a jump or a drop is too long for its byte.
fn trace_of(terrain: Terrain, route: [Cell], start: u32, found: Int) -> Trace? {
  var trace = Trace { steps: List.filled(route.size - 1, 0), legs: [], found }, position = start
  trace.legs.reserve(route.size / 12)
  for index, edit step in trace.steps {
    from = route[index]
    to = route[index + 1]
    side = 2 * Int(to.x == from.x) + Int(to.x + to.z > from.x + from.z)
    step = try u8.of(4 * (to.y - from.y + 32) + side)
    if u64.wrap((from.x ^ to.x) | (from.z ^ to.z)) >= chunk_side {
      trace.legs.push(Leg { position, after: u32(route.size - 1 - index) })
      position = terrain.neighbors[position][side]
    }
  }

  trace.legs.push(Leg { position, after: 0 })
  trace.legs.shrink_to_fit()
  trace
}

// Checks just the parts of a route that could have gone bad, in order, and returns the first thing
// that `check` finds. That's given the indexes start..end of each part. It has the spots on both
// sides of any that changed, and is the whole route unless that's the end of a traced one.
pub inline fn Traces.check_doubtful<T>(self, route: [Cell], check: fn(Size, Size) -> T?) -> T? {
  if route.size < shortest_traced { return check(0, route.size) }
  trace = @by_goal.get(route[route.size - 1]) else return check(0, route.size)
  if not has_steps(route, trace.steps.last_items(route.size - 1)) { return check(0, route.size) }

  var start = 0
  for leg in trace.legs[trace.legs.partition_point(leg => leg.after >= route.size)..] {
    end = route.size - leg.after
    if @changed[leg.position] > trace.found
        and check(max(start - 1, 0), min(end + 1, route.size)) is some(found) {
      return found
    }

    start = end
  }

  none
}

// The route's last spot has to be a real one. Then a difference can't match by wrapping around.
simd fn has_steps(route: [Cell], traced: [u8]) -> Bool {
  if traced.size != route.size - 1 { return false }
  var wrong = 0
  for index, step in traced {
    route.prefetch(index + 48)
    from = route[index]
    to = route[index + 1]
    wrong |= (from.x +% steps[step].x) ^ to.x
    wrong |= (from.y +% steps[step].y) ^ to.y
    wrong |= (from.z +% steps[step].z) ^ to.z
  }

  wrong == 0
}
