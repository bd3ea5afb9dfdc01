// Terrains and layers for the tests in this folder, which work without a World.
import /support/ground { flat_chunk }
import /support/plots { Plot }
import ./geometry { Cell, ChunkKey, Extent }
import ./layer { Layer, Spot }
import ./movement { Creature }
import ./terrain { Terrain }

pub fn flat_terrain(plot: Plot, height: Extent) -> Terrain {
  var terrain = Terrain.new(height)
  slabs = flat_chunk(height)
  for (x, z) in plot.chunks() { terrain.load(ChunkKey { x, z }, slabs) }
  terrain
}

pub fn fresh_layer(terrain: Terrain, creature: Creature) -> Layer {
  var layer = Layer(terrain, creature)
  _ = layer.refresh(terrain)
  layer
}

pub fn spot_at(terrain: Terrain, layer: Layer, cell: Cell) -> Spot {
  layer.find(terrain, cell) else panic("not a spot")
}
