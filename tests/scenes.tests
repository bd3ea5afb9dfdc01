// Worlds for the tests, either drawn by hand or made at random beside a model.
import random { Rng }
import walkers { Cell, Creature, World }
import /support/plots { Plot }
import ./model { Model, directions }

// Builds a world from a side view in which # is a block. The bottom row is y = 0, the first column
// is x = left, and the view fills z = 0..depth. The rest of its chunks is solid.
pub fn side_view(drawing: Str, left: Int = 0, depth: Int = 1) -> World {
  rows = drawing.lines().reversed()
  var world = World(rows.size)
  for chunk_x in left.floor_div(16)..=(left + rows[0].size - 1).floor_div(16) {
    world.load(chunk_x, 0, cell => cell.z >= depth or rows[cell.y].get(cell.x - left) != '.')
  }

  world
}

// The chunks (0, -1) and (0, 0), which have the house and room to walk round it.
pub const lot = Plot(1, 2, first: (0, -1))

// The chest is against the inside of the house's west wall, and the doorway is in its east wall.
pub const chest = Cell(9, 1, 8)
pub const doorway = [Cell(12, 1, 8), Cell(12, 2, 8)]

pub fn is_house(cell: Cell) -> Bool {
  is_inside = 9 <= cell.x <= 11 and 1 <= cell.y <= 3 and 7 <= cell.z <= 9
  is_covered = 8 <= cell.x <= 12 and 1 <= cell.y <= 4 and 6 <= cell.z <= 10
  cell == chest or is_covered and not is_inside and not doorway.has(cell)
}

// A cave in solid rock. It lies around the corner where four chunks meet, and its levels are either
// the whole of a low world or on both sides of the line between two slabs.
pub data Scene { model: Model, world: World, radius: Int, bottom: Int }

const cave_levels = 10

pub fn Scene.new(edit rng: Rng, radius: Int = 5) -> Scene {
  bottom = if rng.chance(0.5) { 0 } else { rng.between(54, 63) }
  height = bottom + cave_levels
  var scene = Scene { model: Model { height }, world: World(height), radius, bottom }
  roughness = rng.between(1, 4)
  clutter = 0.2 * rng.float() * rng.float()
  for x in -radius..radius {
    for z in -radius..radius {
      ground = if rng.chance(0.05) { 0 } else { rng.between(1, roughness) }
      for y in bottom + ground..height {
        if not rng.chance(clutter) { scene.model.open.add(Cell(x, y, z)) }
      }
    }
  }

  chunks = (-radius).floor_div(16)
  for chunk_x in chunks..-chunks {
    for chunk_z in chunks..-chunks {
      if rng.chance(0.9) { scene.load(chunk_x, chunk_z) }
    }
  }

  scene
}

// A tall, narrow shaft around the same corner. Some of its columns are nearly empty and others are
// full of shelves, so a step can have many landings, with very different numbers of spots under
// them.
pub fn Scene.tower(edit rng: Rng) -> Scene {
  height = [30, 120, 256, 300][rng.below(4)]
  var scene = Scene { model: Model { height }, world: World(height), radius: 2, bottom: 0 }
  for x in -2..2 {
    for z in -2..2 {
      clutter = [0.02, 0.05, 0.3][rng.below(3)]
      for y in 0..height {
        if not rng.chance(clutter) { scene.model.open.add(Cell(x, y, z)) }
      }
    }
  }

  for chunk_x in -1..1 {
    for chunk_z in -1..1 { scene.load(chunk_x, chunk_z) }
  }

  scene
}

// Flat ground across 16 chunks, with fences, low walls to climb and beams to go under.
pub fn Scene.village(edit rng: Rng) -> Scene {
  var scene = Scene { model: Model { height: 6 }, world: World(6), radius: 22, bottom: 0 }
  for x in -22..22 {
    for z in -22..22 {
      for y in 1..6 { scene.model.open.add(Cell(x, y, z)) }
    }
  }

  for _ in 0..rng.between(10, 50) {
    end = scene.random_cell(edit rng)
    (dx, dz) = directions[rng.below(4)]
    (low, high) = [(1, 1), (1, 2), (1, 2), (1, 5), (1, 5), (3, 3)][rng.below(6)]
    for along in 0..rng.between(3, 24) {
      for y in low..=high {
        _ = scene.model.open.swap_remove(Cell(end.x + along * dx, y, end.z + along * dz))
      }
    }
  }

  for chunk_x in -2..2 {
    for chunk_z in -2..2 { scene.load(chunk_x, chunk_z) }
  }

  scene
}

// Tunnels that a creature fits in, through up to 20 by 20 chunks of rock. They cross, climb and
// drop, and some are joined to no other. A wider creature gets shorter ones, to spare the model.
pub fn Scene.warren(edit rng: Rng, creature: Creature) -> Scene {
  height = creature.height + 12
  var scene = Scene { model: Model { height }, world: World(height), radius: 160, bottom: 0 }
  for _ in 0..12 {
    for cell in scene.tunnel(creature, max(200 / creature.width, 25), edit rng) {
      scene.model.open.add(cell)
    }
  }

  for (x, z) in Set.of(scene.model.open.map(cell => chunk_of(cell))) { scene.load(x, z) }
  scene
}

fn chunk_of(cell: Cell) -> (Int, Int) { (cell.x.floor_div(16), cell.z.floor_div(16)) }

// Returns the cells of a new tunnel, which usually branches off from one that's there.
fn Scene.tunnel(self, creature: Creature, length: Int, edit rng: Rng) -> List<Cell> {
  var at = if @model.open.is_empty() or rng.chance(0.1) {
    @random_cell(edit rng)
  } else {
    @open_cell(edit rng)
  }

  var cells = List<Cell>(), heading = directions[rng.below(4)]
  bore = creature.width + rng.below(2)
  at.y = at.y.clamp(1, 9)
  while at.y > 1 and @model.open.has(Cell { ..at, y: at.y - 1 }) { at.y -= 1 }
  for _ in 0..length {
    if rng.chance(0.06) { heading = directions[rng.below(4)] }
    rise = if rng.chance(0.08) { [1, 1, 1, -1, -1, -2][rng.below(6)] } else { 0 }
    at = Cell(
      (at.x + heading.0).clamp(-@radius, @radius - bore),
      (at.y + rise).clamp(1, 9),
      (at.z + heading.1).clamp(-@radius, @radius - bore),
    )
    for dy in 0..creature.height + 2 {
      for column in 0..bore * bore {
        cells.push(Cell(at.x + column % bore, at.y + dy, at.z + column / bore))
      }
    }
  }

  cells
}

fn Scene.open_cell(self, edit rng: Rng) -> Cell { @model.open.key_at(rng.below(@model.open.size)) }

// Changes a warren where it matters: it blocks or digs a tunnel, or unloads or loads some of one.
pub fn Scene.change_tunnels(edit self, creature: Creature, edit rng: Rng) {
  for _ in 0..rng.between(1, 6) {
    cell = @open_cell(edit rng)
    (x, z) = chunk_of(cell)
    match rng.below(6) {
      0 => @unload(x, z)
      1 => for near in 0..9 { @load(x + near % 3 - 1, z + near / 3 - 1) }
      2 => for dug in @tunnel(creature, max(40 / creature.width, 10), edit rng) {
        if not @model.open.has(dug) { @flip(dug) }
      }
      else => @flip(Cell { ..cell, y: cell.y - rng.below(2) })
    }
  }
}

pub fn Scene.load(edit self, chunk_x: Int, chunk_z: Int) {
  height = @model.height
  var slabs = List.filled_by(
    height.ceil_div(64),
    index => [u64.max_value() >> max(64 * (index + 1) - height, 0); 256],
  )
  for cell in @model.open {
    x = cell.x - 16 * chunk_x
    z = cell.z - 16 * chunk_z
    if 0 <= x < 16 and 0 <= z < 16 { slabs[cell.y / 64][16 * z + x] ^= u64(1) << (cell.y % 64) }
  }

  @world.load_packed(chunk_x, chunk_z, slabs)
  @model.chunks.add((chunk_x, chunk_z))
}

pub fn Scene.unload(edit self, chunk_x: Int, chunk_z: Int) {
  @world.unload(chunk_x, chunk_z)
  _ = @model.chunks.swap_remove((chunk_x, chunk_z))
}

// Turns a loaded cell from solid to open, or back.
pub fn Scene.flip(edit self, cell: Cell) {
  if not @model.is_loaded(cell) { return }
  was_open = @model.open.has(cell)
  @world.set_solid(cell, was_open)
  if was_open { _ = @model.open.swap_remove(cell) } else { @model.open.add(cell) }
}

// Flips a few cells, or sometimes loads or unloads a chunk.
pub fn Scene.change(edit self, edit rng: Rng) {
  cell = @random_cell(edit rng)
  match rng.below(8) {
    0 => @unload(cell.x.floor_div(16), cell.z.floor_div(16))
    1 | 2 => @load(cell.x.floor_div(16), cell.z.floor_div(16))
    else => for _ in 0..rng.between(1, 12) { @flip(@random_cell(edit rng)) }
  }
}

// Returns a cell in the cave or just outside it.
pub fn Scene.random_cell(self, edit rng: Rng) -> Cell {
  x = rng.between(-@radius - 1, @radius)
  z = rng.between(-@radius - 1, @radius)
  Cell(x, rng.between(@bottom - 1, @model.height), z)
}

pub fn random_creature(edit rng: Rng) -> Creature {
  Creature {
    width: [1, 1, 1, 2, 2, 3][rng.below(6)],
    height: rng.between(1, 4),
    max_jump: [0, 1, 1, 2, 3, 9][rng.below(6)],
    max_drop: [0, 1, 2, 3, 3, 9][rng.below(6)],
  }
}
