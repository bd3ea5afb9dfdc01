// Why a layer stays true to the cells through edits and refreshes.
part of layer

pub proof fn fresh_line_is_true(layer: Layer, terrain: Terrain, position: Int, z: Lane) {
  require layer.is_true_to(terrain), 0 <= position < terrain.chunks.size
  require position >= layer.areas.size or not layer.areas[position].is_stale()
  claim position < layer.areas.size
    and is_true_line(
      terrain,
      layer.creature,
      terrain.chunks.key_at(position),
      z,
      layer.areas[position].room.line(z),
    )
}

spec fn have_spots_of(areas: [Area], others: [Area]) -> Bool {
  areas.size == others.size
    and every position, area in areas { area.has_spots_of(others[position]) }
}

// Whether it's another layer, with at least the same lines stale and the same traces in doubt.
spec fn Layer.is_staler_than(self, other: Layer) -> Bool {
  @creature == other.creature
    and @areas.size == other.areas.size
    and (every position, area in @areas { area.is_staler_than(other.areas[position]) })
    and (@lists_stale() or not other.lists_stale())
    and @traces.are_staler_than(other.traces)
    and every position: Int { @traces.doubt(position) or not other.traces.doubt(position) }
}

// Whether all that an edit could affect in one chunk is stale or in doubt.
spec fn Layer.has_noted(self, terrain: Terrain, position: Int, corner: Cell, lines: Int) -> Bool {
  require 0 <= position < terrain.chunks.size

  position >= @areas.size or every z in 0..chunk_side {
    if is_touched(@creature, terrain.chunks.key_at(position), z, corner, lines) {
      @areas[position].stale_low <= z < @areas[position].stale_high and @traces.doubt(position)
    }
  }
}

// A layer that was true to the old cells is true to the new ones, once it has noted the edit. Its
// areas have already been put in the new order.
proof fn layer_stays_true(
  before: Terrain,
  after: Terrain,
  corner: Cell,
  lines: Int,
  was: Layer,
  layer: Layer,
) {
  spec creature = was.creature

  require differ_only_in(before, after, corner, lines), was.areas.size == after.chunks.size
  require was.lists_stale(), was.traces.are_true_to(before, creature)
  require every position, area in was.areas {
    area.is_true_to(before, creature, after.chunks.key_at(position))
  }

  require every position in 0..before.chunks.size {
    was.traces.doubt(position)
      or position < after.chunks.size
        and after.chunks.key_at(position) == before.chunks.key_at(position)
  }

  require layer.is_staler_than(was)
  require every position in 0..after.chunks.size { layer.has_noted(after, position, corner, lines) }

  claim layer.is_true_to(after)

  traces_stay_true(before, after, corner, lines, creature, was.traces, layer.traces)
  prove every position, area in layer.areas {
    area.is_true_to(after, creature, after.chunks.key_at(position))
  } by {
    area_stays_true(
      before,
      after,
      corner,
      lines,
      creature,
      after.chunks.key_at(position),
      was.areas[position],
      area,
    )
  }
}

// The first of these areas is at the position `start`.
spec fn are_rebuilt(
  areas: [Area],
  were: [Area],
  start: Size,
  terrain: Terrain,
  creature: Creature,
) -> Bool {
  areas.size == were.size and every index, area in areas {
    not area.is_stale()
      and if start + index < terrain.chunks.size {
        key = terrain.chunks.key_at(start + index)
        area.is_true_to(terrain, creature, key)
          or not were[index].is_true_to(terrain, creature, key)
      } else {
        true
      }
  }
}

spec fn are_distinct(positions: [u32]) -> Bool {
  every later in 0..positions.size {
    every earlier in 0..later { positions[earlier] != positions[later] }
  }
}

// Whether the jobs from `first` on hold their areas, and every other area is in its place.
spec fn are_lent(jobs: [Job], chosen: [u32], first: Size, areas: [Area], were: [Area]) -> Bool {
  areas.size == were.size
    and jobs.size <= chosen.size
    and (every index in first..jobs.size {
      chosen[index] < were.size and jobs[index].area.has_spots_of(were[chosen[index]])
    })
    and every position, area in areas {
      area.has_spots_of(were[position])
        or any index in first..jobs.size { chosen[index] == position }
    }
}
