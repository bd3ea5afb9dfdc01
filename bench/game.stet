// game [CHUNKS [TICKS]]
//
// Plays a game's load on a square landscape that's CHUNKS chunks on a side: loading it, preparing
// four kinds of creature, and then ticks of digging, routing and checking routes. It prints a
// digest of every answer, by which two builds can be compared, and logs where the time went.
import random { Rng }
import walkers { Cell, Creature, Slab, World }
import /support/creatures { chicken, golem, person, spider }
import /support/plots { Plot }
import ./landscape

const kinds = [person, chicken, spider, golem]

const edits_a_tick = 5
const near_routes_a_tick = 10
const far_routes_a_tick = 2
const near = 24
const walker_count = 50
const ticks_between_loads = 10

type Part = loading | preparing | editing | near_routes | far_routes | checking

// A creature that has taken `done` steps of its route.
type Walker { creature: Creature, route: List<Cell>, done: Size = 0 }

type Game {
  world: World,
  chunks: Int,
  plot: Plot,
  rng: Rng,
  walkers: Deque<Walker> = Deque(),
  unloaded: Int = 0,
  routes: Int = 0,
  steps: Int = 0,
  refusals: Int = 0,
  faults: Int = 0,
  digest: u64 = 0,
}

fn main() -> u8 {
  (chunks, ticks) = sizes_asked() else {
    Log.line("usage: game [CHUNKS [TICKS]], where CHUNKS is at least 2")
    return 2
  }

  // The chunks are made first, so that only loading them is timed.
  packed = List.filled_by(chunks * chunks, n => landscape.chunk(n % chunks, n / chunks))
  plot = Plot(chunks, chunks)
  var game = Game { world: World(landscape.height), chunks, plot, rng: random.new(1) }
  var times = [0s; 6]
  add_time(edit times, :loading, () => {
    for n, slabs in packed { game.world.load_packed(n % chunks, n / chunks, slabs) }
  })

  add_time(edit times, :preparing, () => game.prepare())
  for tick in 1..=ticks {
    add_time(edit times, :editing, () => {
      for _ in 0..edits_a_tick { game.dig_or_place() }
      if tick % ticks_between_loads == 0 { game.swap_chunks(packed) }
      game.prepare()
    })

    add_time(edit times, :near_routes, () => {
      for _ in 0..near_routes_a_tick { game.send_walker(near) }
    })

    add_time(edit times, :far_routes, () => {
      for _ in 0..far_routes_a_tick { game.send_walker(16 * chunks) }
    })

    add_time(edit times, :checking, () => game.walk())
  }

  Console.print("{game.routes} routes of {game.steps} steps, {game.refusals} refusals")
  Console.print("{game.faults} faults, digest {game.digest.hex(16)}")
  for part in Part.all { Log.line("{part} {times[Int(part)].ms()} ms") }
  Log.line("total {times.sum(time => time.micros()) / 1000} ms")
  0
}

fn sizes_asked() -> (Int, Int)? {
  var sizes = [128, 2000]
  if Env.args().size > sizes.size { return none }
  for index, word in Env.args() { sizes[index] = try word.to_int() }
  if sizes[0] >= 2 { (sizes[0], sizes[1]) } else { none }
}

fn add_time<E>(edit times: [Duration; 6], part: Part, work: fn() fails E) fails E {
  start = Clock.monotonic()
  work()
  times[Int(part)] += Clock.monotonic() - start
}

fn Game.prepare(edit self) {
  for creature in kinds { @note(@world.prepare(creature)) }
}

fn Game.dig_or_place(edit self) {
  spot = @plot.any_spot(edit @world, person, edit @rng)
  is_placed = @rng.chance(0.5)
  @world.set_solid(Cell(spot.x, if is_placed { spot.y } else { spot.y - 1 }, spot.z), is_placed)
}

// Unloads a chunk, and loads the one that was unloaded the time before.
fn Game.swap_chunks(edit self, packed: [[Slab; 2]]) {
  back = @unloaded
  @unloaded = (back + @rng.between(1, packed.size - 1)) % packed.size
  @world.unload(@unloaded % @chunks, @unloaded / @chunks)
  @world.load_packed(back % @chunks, back / @chunks, packed[back])
}

// Routes a creature to a goal within reach. It takes the place of the walker that set out first.
fn Game.send_walker(edit self, reach: Int) {
  creature = kinds[@rng.below(kinds.size)]
  from = @plot.any_spot(edit @world, creature, edit @rng)
  to = Plot.around(from, reach).overlap(@plot).any_spot(edit @world, creature, edit @rng)
  route = @world.route(creature, from, to) catch :unreachable {
    @refusals += 1
    return
  }

  var sum = 0
  for cell in route { sum = sum +% cell.x +% (cell.y <<% 20) +% (cell.z <<% 40) }
  @note(sum)
  @routes += 1
  @steps += route.size - 1
  @walkers.push_back(Walker { creature, route })
  if @walkers.size > walker_count { _ = @walkers.pop_front() }
}

// Checks what's left of each route, and takes a step along it.
fn Game.walk(edit self) {
  for index in 0..@walkers.size {
    edit walker = @walkers[index]
    fault = @world.first_fault(walker.creature, walker.route[walker.done..])
    if fault?.index != 1 { walker.done = min(walker.done + 1, walker.route.size - 1) }
    if fault is some(found) {
      @faults += 1
      @note(4 * found.index + Int(found.reason))
    }
  }
}

fn Game.note(edit self, answer: Int) {
  @digest = (@digest.rotate_left(23) ^ u64.wrap(answer)) *% 0x9e37_79b9_7f4a_7c15
}
