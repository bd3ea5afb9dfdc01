// What the world looks like to one kind of creature. It's kept up to date a chunk at a time.
part layer/changes, layer/refresh, layer/cores, layer/spots, proofs/layer

import ./area { Area, Workshop, area_stays_true, blank_is_true }
import ./geometry { Cell, ChunkKey, Side, chunk_of, chunk_side, column_beside, column_of }
import ./lanes { Lane }
import ./links { Exit, Network, Places, every_place, merge, place_bit }
import ./movement { Creature }
import ./moves { each_landing }
import ./proofs/edits { differ_only_in, is_edit_of, is_load_of, is_touched, is_unload_of }
import ./rules { can_stand, is_good_along_axes }
import ./spans { is_true_line, line_has_standing_room }
import ./terrain { Terrain, nowhere }
import ./traces { Traces, good_route_joins_loaded_columns, traces_stay_true }

// This names an area by its position, so it lasts only until the next change.
pub data Spot { area: u32, column: u8, rank: u16 }

// There's an area for each chunk of the terrain, in the same order. The two sets have the positions
// of those that are stale, and of those that have an unlinked place. The methods that read areas
// need a layer that has been refreshed.
pub type Layer {
  pub readonly creature: Creature,
  pub readonly areas: List<Area> = [],
  pub readonly network: Network = Network.new(),
  pub readonly traces: Traces = Traces.new(),
  stale: Set<u32> = Set(),
  unlinked: Set<u32> = Set(),
  workshop: Workshop = Workshop {},
  exits: List<Exit> = [],
}

// Whether each chunk has an area that's true to its cells, apart from lines that are due to be
// rebuilt.
pub spec fn Layer.is_true_to(self, terrain: Terrain) -> Bool {
  are_true_areas(@areas, terrain, @creature)
    and @lists_stale()
    and @traces.are_true_to(terrain, @creature)
}

pub spec fn are_true_areas(areas: [Area], terrain: Terrain, creature: Creature) -> Bool {
  opaque

  areas.size == terrain.chunks.size and every position, area in areas {
    area.is_true_to(terrain, creature, terrain.chunks.key_at(position))
  }
}

pub spec fn Layer.lists_stale(self) -> Bool {
  @areas.size < 1 << 32 and every position, area in @areas {
    if area.is_stale() { @stale.has(u32(position)) }
  }
}

pub spec fn Layer.is_fresh(self) -> Bool {
  every area in @areas { not area.is_stale() }
}

pub fn Layer.new(terrain: Terrain, creature: Creature) -> Layer {
  claim result.creature == creature and result.is_true_to(terrain)

  var layer = Layer { creature }
  layer.areas.reserve_exact(terrain.chunks.size)
  layer.areas.grow_by(terrain.chunks.size, Area {})
  for position in 0..terrain.chunks.size {
    invariant layer.creature == creature
      and layer.areas.size == terrain.chunks.size
      and layer.lists_stale()
    invariant layer.traces.are_true_to(terrain, creature)
    invariant every area in layer.areas[..position] {
      area.stale_low == 0 and area.stale_high >= chunk_side
    }

    spec before = layer.traces
    layer.spoil(position, 0, chunk_side)
    proof traces.staler_is_true(before, layer.traces, terrain, creature)
  }

  layer
}

// Remembers a good route, whose first spot is in the chunk at a position, so that it's quick to
// check.
pub fn Layer.remember(edit self, terrain: Terrain, route: [Cell], position: u32) {
  proved require route.size > 0,
    terrain.chunks.position(chunk_of(route[0].x, route[0].z)) == Int(position)
  proved require @is_true_to(terrain), is_good_along_axes(terrain, @creature, route)
  claim @creature == old @creature and @is_true_to(terrain)

  proof good_route_joins_loaded_columns(terrain, @creature, route)
  @traces.record(terrain, route, position)
}
