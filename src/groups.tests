import random
import ./geometry { Cell, ChunkKey }
import ./moves { find_inner_moves }
import ./survey { Survey }
import ./terrain { Terrain }

const origin = ChunkKey { x: 0, z: 0 }
const person = Creature { width: 1, height: 2, max_jump: 1, max_drop: 3 }

// Makes a solid chunk, and opens its first few columns from the given levels up.
fn dug(floors: [List<Int>]) -> Terrain {
  var slab = [u64(0xfff); 256], terrain = Terrain.new(12)
  for z, row in floors {
    for x, floor in row { slab[16 * z + x] = (u64(1) << floor) - 1 }
  }

  terrain.load(origin, [slab])
  terrain
}

fn room_of(terrain: Terrain, creature: Creature) -> Room {
  var survey = Survey.new()
  survey.run(terrain, creature, origin, 0, 16)
  var room = Room(survey, terrain.height)
  find_inner_moves(edit room, creature)
  room
}

fn groups_of(floors: [List<Int>]) -> Groups { Groups(room_of(dug(floors), person), person) }

test "a ledge that can't be climbed divides two groups" {
  groups = groups_of([[3, 3, 1, 1]])
  [top, _, bottom, _] = groups.of_spot else panic("each column has a spot")
  expect groups.count == 2 and groups.of_spot == [top, top, bottom, bottom]
  expect groups.ledges == [Ledge { from: top, to: bottom, from_column: 1, to_column: 2 }]
}

test "a ledge with stairs beside it doesn't" {
  groups = groups_of([[3, 1], [3, 2]])
  expect groups.count == 1 and groups.ledges.is_empty()
}

test "a cliff that's too high to drop from has no ledge" {
  groups = groups_of([[5, 1]])
  expect groups.count == 2 and groups.ledges.is_empty()
}

test "a chunk with no spots has no groups" { expect groups_of([]).count == 0 }

test "spots share a group exactly when each can be reached from the other" (seed: u64) {
  var rng = random.new(seed)
  var terrain = dug(List.filled_by(4, _ => List.filled_by(5, _ => rng.between(1, 4))))
  for _ in 0..20 {
    _ = terrain.set_solid(Cell(rng.below(5), rng.below(12), rng.below(4)), true)
  }

  creature = Creature { ..person, max_jump: rng.below(4), max_drop: rng.below(4) }
  room = room_of(terrain, creature)
  groups = Groups(room, creature)

  var spots = List<Cell>()
  for column in 0..256 {
    for rank in 0..room.depth(column / 16) {
      if room.span(column, rank) is some(span) { spots.push(origin.cell(column, span.floor)) }
    }
  }

  can_step = spots.map(a => spots.map(b => movement.first_fault(terrain, creature, [a, b]) is none))
  var reaches = copy can_step
  for via in 0..spots.size {
    reaches[via][via] = true
    for a in 0..spots.size {
      for b in 0..spots.size {
        reaches[a][b] = reaches[a][b] or reaches[a][via] and reaches[via][b]
      }
    }
  }

  var ledges = Set<Ledge>()
  for a, from in groups.of_spot {
    for b, to in groups.of_spot {
      expect (from == to) == (reaches[a][b] and reaches[b][a])
      from_column = u8(16 * spots[a].z + spots[a].x)
      to_column = u8(16 * spots[b].z + spots[b].x)
      if from != to and can_step[a][b] { ledges.add(Ledge { from, to, from_column, to_column }) }
    }
  }

  expect Set.of(groups.ledges) == ledges
  expect Set.of(groups.of_spot) == Set.of(List.filled_by(groups.count, group => u32(group)))
}
