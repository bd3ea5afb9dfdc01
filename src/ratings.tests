import random
import /support/creatures { person }
import ./arm { gap, touches }
import ./fixtures { fresh_layer, spot_at }
import ./scores { few_targets }

// The targets are a few, or so many that each spot looks up its closest. They're in a layer at some
// level, which may be among the spots, and a few stray from it.
test "the candidates with the best score are the spots that a look at every target finds" (
  seed: u64,
) {
  set_time_limit(120s)
  var rng = random.new(seed), terrain = Terrain.new(40)
  key = ChunkKey { x: -1, z: 0 }
  var slab = [u64(0); chunk_columns]
  for edit word in slab {
    word = (u64(1) << rng.between(8, 12)) - 1
    if rng.chance(0.2) { word |= u64(1) << rng.between(14, 30) }
  }

  terrain.load(key, [slab])
  creature = Creature { ..person, width: rng.between(1, 2) }
  layer = fresh_layer(terrain, creature)

  (level, reach) = ([-30, 2, 20, 36, 300][rng.below(5)], rng.below(4))
  cells = List.filled_by([5, 2 * few_targets][rng.below(2)], _ => {
    rise = rng.below(if rng.chance(0.01) { 10 } else { 3 })
    Cell(rng.between(-24, 8), level + rise, rng.between(-8, 24))
  })

  // Targets under the world are moved up to level -1, and every gap shrinks by the shortest move.
  shift = cells.map(cell => max(-1 - cell.y, 0)).min() else panic("there's a cell")

  // This is the least score of each group, and the spots that have it.
  most = [reach, 6, 25, 1000][rng.below(4)]
  var expected = Map<u32, (Int, Set<Cell>)>(), ratings = Ratings.new()
  for column in 0..chunk_columns {
    for spot in layer.spots_in_column(terrain, column % 16 - 16, column / 16) {
      least = Int(cells.map(cell => gap(creature, spot, cell)).min() else panic("there's a cell"))
      is_touching =
        least <= reach and cells.any(cell => touches(terrain, creature, spot, cell, reach))
      score = if is_touching { 0 } else { least - shift }
      if score > most { continue }
      node = layer.node_of(spot_at(terrain, layer, spot))
      edit best = expected.get_or_insert(node, (score, Set()))
      if score < best.0 { best = (score, Set()) }
      if score == best.0 { best.1.add(spot) }
    }
  }

  targets = Targets(cells, reach)
  ratings.reset(layer)
  ratings.rate_chunk(terrain, layer, targets, key, most)
  var found = Map<u32, (Int, Set<Cell>)>()
  for Candidate { spot, node, score } in copy ratings.candidates {
    if score == ratings.score_of(terrain, layer, targets, node, most) {
      found.get_or_insert(node, (score, Set())).1.add(layer.cell_of(terrain, spot))
    }
  }

  expect found == expected
}
