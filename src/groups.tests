import random
import /support/creatures { person }
import ./area { Area, Workshop }
import ./geometry { Cell, ChunkKey }
import ./links { Bounds }
import ./terrain { Terrain }

const origin = ChunkKey { x: 0, z: 0 }

// Makes a solid chunk, and opens its first few columns from the given levels up.
fn dug(floors: [List<Int>]) -> Terrain {
  var slab = [u64(0xfff); 256], terrain = Terrain.new(12)
  for z, row in floors {
    for x, floor in row { slab[16 * z + x] = (u64(1) << floor) - 1 }
  }

  terrain.load(origin, [slab])
  terrain
}

// Returns the groups, and each spot's group.
fn group(terrain: Terrain, creature: Creature) -> (Groups, Map<Cell, u32>) {
  var area = Area { stale_low: 0, stale_high: 16 }
  var workshop = Workshop {}
  var of_spot = Map<Cell, u32>()
  area.rebuild(terrain, origin, creature, edit workshop)
  Area { room, groups, .. } = take area
  for column in 0..256 {
    for rank in 0..room.depth(column / 16) {
      span = room.span(column, rank) else break
      of_spot[origin.cell(column, span.floor)] =
        groups.of(room, room.tier_of(column, rank), column % 16)
    }
  }

  (groups, of_spot)
}

fn groups_of(floors: [List<Int>]) -> Groups { group(dug(floors), person).0 }

test "a ledge that can't be climbed divides two groups" {
  (groups, of_spot) = group(dug([[3, 3, 1, 1]]), person)
  [top, _, bottom, _] = of_spot.values() else panic("each column has a spot")
  expect groups.count == 2 and of_spot.values() == [top, top, bottom, bottom]
  expect groups.exits.map(exit => (exit.group(), exit.link().to, exit.link().ends))
    == [(top, bottom, Bounds { low_x: 2, high_x: 2, low_z: 0, high_z: 0 })]
}

test "a ledge with stairs beside it leaves both of its sides in one group" {
  groups = groups_of([[3, 1], [3, 2]])
  expect groups.count == 1 and groups.exits.is_empty()
}

test "a cliff that's too high to drop from has no ledge" {
  groups = groups_of([[5, 1]])
  expect groups.count == 2 and groups.exits.is_empty()
}

test "a chunk with no spots has no groups" { expect groups_of([]).count == 0 }

test "spots share a group exactly when each can be reached from the other" (seed: u64) {
  var rng = random.new(seed)
  var terrain = dug(List.filled_by(4, _ => List.filled_by(5, _ => rng.between(1, 4))))
  for _ in 0..20 {
    _ = terrain.set_solid(Cell(rng.below(5), rng.below(12), rng.below(4)), true)
  }

  creature = Creature { ..person, max_jump: rng.below(4), max_drop: rng.below(4) }
  (groups, of_spot) = group(terrain, creature)
  spots = of_spot.keys()
  can_step = spots.map(a => spots.map(b => {
    (a.x == b.x or a.z == b.z) and movement.first_fault(terrain, creature, [a, b]) is none
  }))

  var reaches = copy can_step
  for via in 0..spots.size {
    reaches[via][via] = true
    for a in 0..spots.size {
      for b in 0..spots.size {
        reaches[a][b] = reaches[a][b] or reaches[a][via] and reaches[via][b]
      }
    }
  }

  var exits = List<Exit>()
  for a, from in of_spot.values() {
    for b, to in of_spot.values() {
      expect (from == to) == (reaches[a][b] and reaches[b][a])
      if from != to and can_step[a][b] {
        expect to < from
        add_step(edit exits, from, inside, to, 16 * spots[b].z + spots[b].x)
      }
    }
  }

  merge(edit exits)
  expect groups.exits == exits
  expect Set.of(of_spot.values()) == Set.of(List.filled_by(groups.count, number => u32(number)))
}
