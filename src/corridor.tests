import /support/creatures { person }
import /support/plots { Plot }
import ./fixtures { flat_terrain, fresh_layer, spot_at }
import ./geometry { ChunkKey }

// Searches a plain of 400 chunks, with a pillar in the far corner that's too high to climb.
fn search_plain(from: Cell, to: Cell) -> (Size?, Size) {
  var terrain = flat_terrain(Plot(20, 20), height: 8)
  for y in 1..3 { _ = terrain.set_solid(Cell(310, y, 310), true) }
  search(terrain, from, to)
}

// Returns a layer, with the nodes of two spots.
fn prepare(terrain: Terrain, from: Cell, to: Cell) -> (Layer, u32, u32) {
  layer = fresh_layer(terrain, person)
  start = layer.node_of(spot_at(terrain, layer, from))
  goal = layer.node_of(spot_at(terrain, layer, to))
  (layer, start, goal)
}

// Returns the corridor's length, and how many groups the search reached.
fn search(terrain: Terrain, from: Cell, to: Cell) -> (Size?, Size) {
  (layer, start, goal) = prepare(terrain, from, to)
  var corridors = CorridorSearch.new()
  corridor = corridors.find(terrain, layer, start, goal, to)
  (corridor?.size, corridors.entries.size - 1)
}

test "a goal on top of a pillar is refused without searching the world" {
  (length, reached) = search_plain(Cell(5, 1, 5), Cell(310, 3, 310))
  expect length is none and reached < 30
}

test "the way down from the pillar is found by heading straight for the goal" {
  (length, reached) = search_plain(Cell(310, 3, 310), Cell(5, 1, 5))
  expect length == 40 and reached < 120
}

test "a goal in a walled yard of nine chunks is refused without searching the world" {
  var terrain = Terrain.new(8)
  for x in 0..40 {
    for z in 0..40 {
      is_wall = max((x - 35).abs(), (z - 35).abs()) == 2
      terrain.load(ChunkKey { x, z }, [[u64(if is_wall { 0xff } else { 1 }); 256]])
    }
  }

  (length, reached) = search(terrain, Cell(5, 1, 5), Cell(560, 1, 560))
  expect length is none and reached < 30
}

test "a goal that takes a detour is known to have a chain without ruling out one that takes none" {
  // The goal's chunk is walled off on its west and north sides.
  var terrain = Terrain.new(8)
  for x in 0..40 {
    for z in 0..40 {
      is_wall = (x, z) == (34, 35) or (x, z) == (35, 34)
      terrain.load(ChunkKey { x, z }, [[u64(if is_wall { 0xff } else { 1 }); 256]])
    }
  }

  to = Cell(568, 1, 568)
  (layer, start, goal) = prepare(terrain, Cell(5, 1, 5), to)
  var corridors = CorridorSearch.new()
  expect corridors.has_chain(terrain, layer, start, goal, to) and corridors.entries.size < 900
  expect corridors.find(terrain, layer, start, goal, to)?.size == 70 + 2 + 1
}
