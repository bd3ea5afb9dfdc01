import ./geometry { ChunkKey }
import ./movement { Creature }
import ./terrain { Terrain }

// Searches a plain of 400 chunks, with a pillar in the far corner that's too high to climb. It
// returns the corridor's length, and how many groups the search reached.
fn search_plain(from: Cell, to: Cell) -> (Size?, Size) {
  var terrain = Terrain.new(8)
  for x in 0..20 {
    for z in 0..20 { terrain.load(ChunkKey { x, z }, [[u64(1); 256]]) }
  }

  for y in 1..3 { _ = terrain.set_solid(Cell(310, y, 310), true) }
  var layer = Layer(terrain, Creature { width: 1, height: 2, max_jump: 1, max_drop: 3 })
  _ = layer.refresh(terrain)

  start = layer.group_of(layer.find(from) else panic("not a spot"))
  goal = layer.group_of(layer.find(to) else panic("not a spot"))
  var search = CorridorSearch.new()
  corridor = search.find(layer, start, from, goal, to)
  (corridor?.size, search.nodes.size)
}

test "a goal on top of a pillar is refused without searching the world" {
  (length, reached) = search_plain(Cell(5, 1, 5), Cell(310, 3, 310))
  expect length is none and reached < 10
}

test "the way down from the pillar is found by heading straight for the goal" {
  (length, reached) = search_plain(Cell(310, 3, 310), Cell(5, 1, 5))
  expect length == 40 and reached < 120
}
