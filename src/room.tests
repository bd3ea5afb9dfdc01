import random { Rng }
import /support/creatures { mouse }
import ./geometry { Cell, ChunkKey }
import ./terrain { Terrain }

const origin = ChunkKey { x: 0, z: 0 }

fn room_of(terrain: Terrain, creature: Creature) -> Room {
  var survey = Survey.new()
  survey.run(terrain, creature, origin, 0, 16)
  var room = Room.empty()
  _ = room.update(survey, 0, 16, terrain.height)
  room
}

fn spans_in(room: Room, column: Column) -> List<Span> {
  List.filled_by(room.depth(column / 16), rank => room.span(column, rank)).filter_map(span => span)
}

// Loads some of the 4 by 4 chunks from the origin, and scatters blocks in them.
fn scattered(edit rng: Rng, height: Extent, blocks: Int) -> (Terrain, List<Cell>) {
  var terrain = Terrain.new(height), solid = List<Cell>()
  for x in 0..4 {
    for z in 0..4 {
      if x + z > 0 and rng.chance(0.05) { continue }
      terrain.load(ChunkKey { x, z }, List.filled(terrain.slab_count(), [u64(0); 256]))
    }
  }

  for _ in 0..blocks {
    cell = Cell(rng.below(50), rng.below(height), rng.below(50))
    _ = terrain.set_solid(cell, true) catch _ { continue }
    solid.push(cell)
  }

  (terrain, solid)
}

// The plain version sorts the blocks that are over or under a footprint, and measures the gaps.
fn plain_spans(terrain: Terrain, solid: [Cell], creature: Creature, x: Int, z: Int) -> List<Span> {
  for chunk_x in 0..=(x + creature.width - 1) / 16 {
    for chunk_z in 0..=(z + creature.width - 1) / 16 {
      if not terrain.chunks.has(ChunkKey { x: chunk_x, z: chunk_z }) { return [] }
    }
  }

  var levels = solid
    .filter(cell => x <= cell.x < x + creature.width and z <= cell.z < z + creature.width)
    .map(cell => cell.y)
    .sorted()
  levels.push(terrain.height)

  var spans = List<Span>()
  for i in 1..levels.size {
    floor = levels[i - 1] + 1
    top = levels[i] - creature.height
    if floor <= top { spans.push(Span { floor, top }) }
  }

  spans
}

test "the shifts find the same spots and headroom as the plain version" (seed: u64) {
  var rng = random.new(seed)
  creature = Creature {
    width: [1, 2, 3, 15, 16, 17, 18, 33, 34][rng.below(9)],
    height: [1, 1, 2, 3, 7, 63, 64, 65, 130][rng.below(9)],
    max_jump: 1,
    max_drop: 1,
  }

  height = [1, 64, 65, 128, 200, 256, 257, 600][rng.below(8)]
  (terrain, solid) = scattered(edit rng, height, blocks: 20 + 2000 / creature.width.pow(2))
  room = room_of(terrain, creature)
  for column in 0..256 {
    expect spans_in(room, column) == plain_spans(terrain, solid, creature, column % 16, column / 16)
  }
}

test "the tallest world has a spot at its very top" {
  var terrain = Terrain.new(0xffff)
  terrain.load(origin, List.filled(1024, [u64(0); 256]))
  _ = terrain.set_solid(Cell(0, 0xfffd, 0), true)
  room = room_of(terrain, mouse)
  expect List.filled_by(256, column => spans_in(room, column)).flatten()
    == [Span { floor: 0xfffe, top: 0xfffe }]
  expect room_of(terrain, Creature { ..mouse, height: 2 }).words.is_empty()
}

test "the widest creature has no room in a small world" {
  var terrain = Terrain.new(8)
  terrain.load(origin, [[u64(1); 256]])
  widest = Creature { ..mouse, width: 0xffff }
  expect room_of(terrain, widest).words.is_empty()
}
