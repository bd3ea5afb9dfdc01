import random { Rng }
import ./fixtures { fresh_layer }
import ./groups { Groups }
import ./lanes { Lanes }
import ./links { Bounds }
import ./room { Room }

// Hills whose steps are of every kind: level, two-way, one-way and impassable.
fn load_hills(edit terrain: Terrain, edit layer: Layer, key: ChunkKey, edit rng: Rng) {
  var slab = [u64(0); 256]
  for edit word in slab { word = (u64(1) << rng.between(1, 6)) - 1 }
  terrain.load(key, [slab])
  layer.load(terrain, key)
}

// Whether each chunk has an area that's either stale or has the spots that a rebuild would find.
fn Layer.agrees_with_rebuild(self, terrain: Terrain) -> Bool {
  fresh = fresh_layer(terrain, @creature)
  @areas.size == fresh.areas.size and every position, area in @areas {
    area.is_stale() or levels_of(area.room) == levels_of(fresh.areas[position].room)
  }
}

fn levels_of(room: Room) -> ([u32; 17], List<Lanes>) {
  (room.starts, room.words[room.tier_count()..])
}

// Names a link by the chunk and the group at each end.
type Ends = (ChunkKey, u32, ChunkKey, u32)

fn Layer.group_under(self, terrain: Terrain, cell: Cell) -> u32 {
  spot = @find(terrain, cell) else panic("not a spot")
  @node_of(spot) - @areas[spot.area].first_node
}

// Finds the links by trying every step from every spot.
fn Layer.plain_links(self, terrain: Terrain) -> Map<Ends, Bounds> {
  var far_ends = Map<Ends, List<(i8, i8)>>()
  for key, _ in terrain.chunks {
    for column in 0..256 {
      corner = key.cell(column, 0)
      for from in @spots_in_column(terrain, corner.x, corner.z) {
        for to in @steps_from(terrain, from) {
          home = chunk_of(from.x, from.z)
          ends =
            (home, @group_under(terrain, from), chunk_of(to.x, to.z), @group_under(terrain, to))
          if ends.0 == ends.2 and ends.1 == ends.3 { continue }
          far_ends.get_or_insert(ends, []).push((i8(to.x - 16 * home.x), i8(to.z - 16 * home.z)))
        }
      }
    }
  }

  Map.of_pairs(far_ends.map((ends, cells) => {
    xs = cells.map(cell => cell.0).sorted()
    zs = cells.map(cell => cell.1).sorted()
    (ends, Bounds { low_x: xs[0], high_x: xs[xs.size - 1], low_z: zs[0], high_z: zs[zs.size - 1] })
  }))
}

fn Layer.stored_links(self, terrain: Terrain) -> Map<Ends, Bounds> {
  var stored = Map<Ends, Bounds>()
  for position, area in @areas {
    key = terrain.chunks.key_at(position)
    for group in 0..area.groups.count {
      for link in @network.links(area.first_node + u32(group)) {
        there = @network.nodes[link.to].area
        stored[
          (key, u32(group), terrain.chunks.key_at(there), link.to - @areas[there].first_node)
        ] = link.ends
      }
    }
  }

  stored
}

test "the links are exactly the steps between groups, as chunks come and go" (seed: u64) {
  var rng = random.new(seed), terrain = Terrain.new(10)
  creature = Creature { width: rng.between(1, 2), height: 2, max_jump: 1, max_drop: rng.below(4) }
  var layer = Layer(terrain, creature)
  for _ in 0..3 {
    for _ in 0..4 {
      key = ChunkKey { x: rng.between(-1, 1), z: rng.between(-1, 0) }
      if rng.chance(0.7) {
        load_hills(edit terrain, edit layer, key, edit rng)
      } else if terrain.unload(key) is some(position) {
        layer.unload(terrain, key, position)
      }
    }

    expect layer.agrees_with_rebuild(terrain)
    _ = layer.refresh(terrain)
    expect layer.agrees_with_rebuild(terrain)
    expect layer.stored_links(terrain) == layer.plain_links(terrain)
  }
}

// Everything that an answer could depend on, apart from which nodes the areas were given.
fn Layer.contents(self, terrain: Terrain) -> (List<(Room, Groups)>, List<(Ends, Bounds)>) {
  (@areas.map(area => (area.room, area.groups)), @stored_links(terrain).into_list())
}

test "after any edits, a layer is as it would be if it were built afresh" (seed: u64) {
  var rng = random.new(seed), terrain = Terrain.new(12)
  creature = Creature {
    width: rng.between(1, 3),
    height: rng.between(1, 2),
    max_jump: rng.between(1, 3),
    max_drop: 3,
  }

  var layer = Layer(terrain, creature)
  for column in 0..4 {
    key = ChunkKey { x: column % 2 - 1, z: column / 2 - 1 }
    terrain.load(key, [[u64(0b1111); 256]])
    layer.load(terrain, key)
  }

  // The edits pile up near the corner where the chunks meet, as towers, pits and shelves.
  for _ in 0..25 {
    for _ in 0..rng.between(1, 3) {
      x = rng.between(-3, 2)
      z = rng.between(-3, 2)
      bottom = rng.below(9)
      is_solid = rng.chance(0.5)
      for y in bottom..bottom + rng.between(1, 3) {
        cell = Cell(x, y, z)
        if terrain.set_solid(cell, is_solid) { layer.set_cell(terrain, cell) }
      }
    }

    expect layer.agrees_with_rebuild(terrain)
    _ = layer.refresh(terrain)
    fresh = fresh_layer(terrain, creature)
    expect layer.contents(terrain) == fresh.contents(terrain)
  }
}

// Such a column is too deep for its moves to be stored, so the steps can change while no word does.
test "after edits to columns with dozens of floors, a layer is as if it were built afresh" (
  seed: u64,
) {
  var rng = random.new(seed), terrain = Terrain.new(256)
  creature = Creature {
    width: 1,
    height: 1,
    max_jump: rng.between(1, 2),
    max_drop: rng.between(1, 4),
  }

  var layer = Layer(terrain, creature)
  for x in -1..1 {
    terrain.load(ChunkKey { x, z: 0 }, [[u64.max_value(); 256]; 4])
    layer.load(terrain, ChunkKey { x, z: 0 })
  }

  for round in 0..12 {
    for _ in 0..if round == 0 { 4000 } else { 1 } {
      cell = Cell(rng.between(-2, 1), rng.below(256), rng.below(2))
      if terrain.set_solid(cell, rng.chance(0.4)) { layer.set_cell(terrain, cell) }
    }

    _ = layer.refresh(terrain)
    fresh = fresh_layer(terrain, creature)
    expect layer.contents(terrain) == fresh.contents(terrain)
  }
}

test "a layer that's built in one go, on several cores, is as one that's built a chunk at a time" {
  var rng = random.new(1), terrain = Terrain.new(10)
  creature = Creature { width: 2, height: 2, max_jump: 1, max_drop: 2 }
  var layer = Layer(terrain, creature)
  for chunk in 0..least_shared + 20 {
    load_hills(
      edit terrain,
      edit layer,
      ChunkKey { x: chunk % 13 - 6, z: chunk / 13 - 6 },
      edit rng,
    )
    _ = layer.refresh(terrain)
  }

  var fresh = Layer(terrain, creature)
  expect fresh.refresh(terrain) == least_shared + 20
  expect layer.contents(terrain) == fresh.contents(terrain)
}

// Loads, unloads or edits a chunk.
fn change_chunk(edit terrain: Terrain, edit layer: Layer, key: ChunkKey, edit rng: Rng) {
  if not terrain.chunks.has(key) or rng.chance(0.2) {
    return load_terraces(edit terrain, edit layer, key, edit rng)
  }

  if rng.chance(0.1) {
    position = terrain.unload(key) else panic("it's loaded")
    return layer.unload(terrain, key, position)
  }

  // Half of the columns are on a border.
  for _ in 0..rng.between(1, 4) {
    column = if rng.chance(0.5) {
      rng.below(256)
    } else {
      Side.all[rng.below(4)].border_column(rng.below(16))
    }

    cell = key.cell(column, rng.between(1, 5))
    _ = terrain.set_solid(cell, terrain.is_solid(cell) == false)
    layer.set_cell(terrain, cell)
  }
}

// These have only a few groups, so that a change often leaves their number as it was.
fn load_terraces(edit terrain: Terrain, edit layer: Layer, key: ChunkKey, edit rng: Rng) {
  heights = List.filled_by(4, _ => rng.between(1, 5))
  var slab = [u64(0); 256]
  for column, edit word in slab {
    word = (u64(1) << heights[column % 16 / 8 + column / 128 * 2]) - 1
  }

  terrain.load(key, [slab])
  layer.load(terrain, key)
}

// Changes many chunks of a square world between refreshes, and compares the layer with one that's
// refreshed after each change, and so only ever uses one core.
fn change_at_once(side: Int, counts: [Int], edit rng: Rng) {
  var terrain = Terrain.new(10)
  creature = Creature {
    width: rng.between(1, 3),
    height: 2,
    max_jump: 1,
    max_drop: rng.between(1, 3),
  }

  var layer = Layer(terrain, creature)
  var keys = List.filled_by(side * side, n => ChunkKey { x: n % side - 5, z: n / side - 5 })
  for key in keys { load_terraces(edit terrain, edit layer, key, edit rng) }
  _ = layer.refresh(terrain)

  var other_terrain = copy terrain, steady = copy layer
  for count in counts {
    rng.shuffle(edit keys)
    for key in keys[..count] {
      var same_rng = copy rng
      change_chunk(edit terrain, edit layer, key, edit rng)
      change_chunk(edit other_terrain, edit steady, key, edit same_rng)
      expect steady.refresh(other_terrain) < least_shared
    }

    rebuilt = layer.refresh(terrain)
    expect count < least_shared or rebuilt >= least_shared
    expect layer.contents(terrain) == steady.contents(terrain)
  }
}

test "when many chunks of a prepared layer change at once, sharing the rebuild changes nothing" (
  seed: u64,
) {
  // With 70, it's usually only the linking that's shared.
  var rng = random.new(seed)
  change_at_once(side: 16, [170, 70, 256], edit rng)
}

test "sharing a rebuild among cores changes nothing when the linking takes several waves" {
  set_time_limit(120s)
  var rng = random.new(1)
  change_at_once(side: 50, [wave_size + 300], edit rng)
}
