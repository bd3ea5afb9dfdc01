// Finds a creature's standing room, from the levels that are marked in each line.
import ./geometry { ChunkKey, chunk_side }
import ./lanes { Lane, Lanes, zeros }
import ./marks { are_sources, chunks_across, mark_line }
import ./movement { Creature }
import ./proofs/fit { has_no_room }
import ./spans { Spans, add_spans, is_true_line }
import ./terrain { Terrain, band_levels }

// The spans of line z are spans[starts[z]..starts[z + 1]], from the bottom up. The other lists are
// scratch space, which is kept from chunk to chunk.
pub type Survey {
  starts: [u32; chunk_side + 1] = [0; chunk_side + 1],
  spans: List<Spans> = [],
  sources: List<Int?> = [],
  blocked: List<Lanes> = [],
  near: List<Lanes> = [],
  far: List<Lanes> = [],
  changes: List<Lanes> = [],
}

pub fn Survey.new() -> Survey { Survey {} }

pub spec fn Survey.has_line(self, z: Lane) -> Bool { @starts[z] <= @starts[z + 1] <= @spans.size }

// The line has to be one of those that were last surveyed.
pub inline fn Survey.line(self, z: Lane) -> [Spans] { @spans[@starts[z]..@starts[z + 1]] }

// Surveys the lines low..high of a loaded chunk.
pub simd fn Survey.run(
  edit self,
  terrain: Terrain,
  creature: Creature,
  key: ChunkKey,
  low: Lane,
  high: Int,
) {
  require high <= chunk_side
  proved require terrain.chunks.has(key)
  claim every z in low..high {
    @has_line(z) and is_true_line(terrain, creature, key, z, @line(z))
  }

  @spans.clear()
  @starts.fill(0)
  if not @find_sources(terrain, key, creature) { return }

  // Asking for all the lines at once lets the waits for memory overlap.
  for position in @sources.first_items(4) {
    for band in terrain.chunks.value_at(position else continue).bands.first_items(8) {
      for z in low..min(high + creature.width - 1, chunk_side) by 2 {
        band.prefetch(chunk_side * z)
      }
    }
  }

  // The bands run from the chunk's first to the one that has the world's ceiling.
  proof marks.source_is_listed(terrain, key, creature.width, @sources, 0, 0)
  own = @sources[0] else panic("the chunk is loaded")
  first = terrain.chunks.value_at(own).first
  count = terrain.height / band_levels + 1 - first
  @blocked.grow_to(count, zeros)
  @near.grow_to(count, zeros)
  @far.grow_to(count, zeros)
  for z in low..high {
    invariant @starts[z] == @spans.size
    invariant every done in low..z {
      @has_line(done) and is_true_line(terrain, creature, key, done, @line(done))
    }

    edit blocked = @blocked[..count]
    mark_line(
      edit blocked,
      edit @near[..count],
      edit @far[..count],
      first,
      terrain,
      proof_only(key),
      @sources,
      z,
      creature,
    )
    add_spans(edit @spans, edit @changes, blocked, first)
    proof spans.runs_are_spots(terrain, creature, key, z, blocked, first, @spans[@starts[z]..])
    @starts[z + 1] = u32(@spans.size)
  }
}

// Lists the positions of the chunks that a body can reach into, a row at a time. It returns false
// if one is missing that the body would cover from every column, which spares a very wide creature
// from looking for the rest.
fn Survey.find_sources(edit self, terrain: Terrain, key: ChunkKey, creature: Creature) -> Bool {
  proved require key.is_in_range()
  claim if result {
    are_sources(terrain, key, creature.width, @sources)
  } else {
    has_no_room(terrain, creature, key)
  }

  width = creature.width
  spec across = chunks_across(width)
  @sources.clear()
  for dz in 0..chunks_across(width) {
    invariant @sources.size == across * dz
    invariant every index, listed in @sources {
      listed == terrain.position_from(key, index % across, index / across)
    }

    for dx in 0..chunks_across(width) {
      position = terrain.chunks.position(ChunkKey { x: key.x + dx, z: key.z + dz })
      if position is none and chunk_side * max(dx, dz) < width {
        proof fit.none_fits_beside_gap(terrain, creature, key, dx, dz)
        return false
      }

      @sources.push(position)
    }
  }

  true
}
