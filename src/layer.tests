import random { Rng }
import ./links { Bounds }

// Hills whose steps are of every kind: level, two-way, one-way and impassable.
fn load_hills(edit terrain: Terrain, edit layer: Layer, key: ChunkKey, edit rng: Rng) {
  var slab = [u64(0); 256]
  for edit word in slab { word = (u64(1) << rng.between(1, 6)) - 1 }
  terrain.load(key, [slab])
  layer.invalidate(terrain, 16 * key.x, 16 * key.z)
}

// Names a link by the chunk and the group at each end.
type Ends = (ChunkKey, u32, ChunkKey, u32)

fn Layer.group_under(self, cell: Cell) -> u32 {
  @group_of(@find(cell) else panic("not a spot")).group
}

// Finds the links by trying every step from every spot.
fn Layer.plain_links(self) -> Map<Ends, Bounds> {
  var far_ends = Map<Ends, List<(i8, i8)>>()
  for key, _ in @areas {
    for column in 0..256 {
      corner = key.cell(column, 0)
      for from in @spots_in_column(corner.x, corner.z) {
        for to in @steps_from(from) {
          home = chunk_of(from.x, from.z)
          ends = (home, @group_under(from), chunk_of(to.x, to.z), @group_under(to))
          if ends.0 == ends.2 and ends.1 == ends.3 { continue }
          far_ends.get_or_insert(ends, []).push((i8(to.x - 16 * home.x), i8(to.z - 16 * home.z)))
        }
      }
    }
  }

  Map.of_pairs(far_ends.map((ends, cells) => {
    xs = cells.map(cell => cell.0).sorted()
    zs = cells.map(cell => cell.1).sorted()
    (ends, Bounds { low_x: xs[0], high_x: xs[xs.size - 1], low_z: zs[0], high_z: zs[zs.size - 1] })
  }))
}

fn Layer.stored_links(self) -> Map<Ends, Bounds> {
  var stored = Map<Ends, Bounds>()
  for key, area in @areas {
    for group in 0..area.groups.count {
      for link in @network.links(area.first_node + u32(group)) {
        there = @group_at(link.to)
        stored[(key, u32(group), @areas.key_at(there.area), there.group)] = link.ends
      }
    }
  }

  stored
}

test "the links are exactly the steps between groups, as chunks come and go" (seed: u64) {
  var rng = random.new(seed), terrain = Terrain.new(10)
  creature = Creature { width: rng.between(1, 2), height: 2, max_jump: 1, max_drop: rng.below(4) }
  var layer = Layer(terrain, creature)
  for _ in 0..3 {
    for _ in 0..4 {
      key = ChunkKey { x: rng.between(-1, 1), z: rng.between(-1, 0) }
      if rng.chance(0.7) {
        load_hills(edit terrain, edit layer, key, edit rng)
      } else if terrain.unload(key) {
        layer.remove(key)
        layer.invalidate(terrain, 16 * key.x, 16 * key.z)
      }
    }

    _ = layer.refresh(terrain)
    expect layer.stored_links() == layer.plain_links()
  }
}
