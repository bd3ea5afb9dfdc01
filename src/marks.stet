// Marks the levels where a body can't be, by shifting and ORing the masks of 16 columns at a time.
import ./geometry { ChunkKey, Extent, chunk_side }
import ./lanes { Lane, Lanes, from_east, is_zero, lanes, zeros }
import ./movement { Creature }
import ./proofs/fit { fits, is_open_box, strip, strips }
import ./terrain { Terrain, all_solid, band_levels }

pub const solid = [all_solid; chunk_side]

// Whether a level of one lane is marked, counting from the first band's lowest. All the levels
// under the bands are, and so are all those over them.
pub spec fn is_marked(bands: [Lanes], x: Lane, level: Int) -> Bool {
  opaque

  not 0 <= level < band_levels * bands.size
    or has_bit(bands[level / band_levels][x], level % band_levels)
}

spec fn has_mark(bands: [Lanes], x: Lane, low: Int, high: Int) -> Bool {
  opaque

  any level in low..high { is_marked(bands, x, level) }
}

// Whether the body fits at a level, and couldn't fall from there out of the bottom of the world.
pub spec fn is_held(
  terrain: Terrain,
  creature: Creature,
  key: ChunkKey,
  x: Int,
  y: Int,
  z: Int,
) -> Bool {
  opaque

  fits(terrain, creature, key, x, y, z)
    and any under in 0..y { not fits(terrain, creature, key, x, under, z) }
}

// Whether each level of line z is marked, apart from those where the body is held.
pub spec fn are_marks(
  terrain: Terrain,
  creature: Creature,
  key: ChunkKey,
  z: Int,
  blocked: [Lanes],
  first: Int,
) -> Bool {
  opaque

  first + blocked.size == terrain.height / band_levels + 1 and every x in 0..chunk_side {
    every y in 0..1 << 17 {
      is_marked(blocked, x, y - band_levels * first) != is_held(terrain, creature, key, x, y, z)
    }
  }
}

pub inline fn mark_line(
  edit blocked: [Lanes],
  edit near: [Lanes],
  edit far: [Lanes],
  first: Size,
  terrain: Terrain,
  key: ProofOnly<ChunkKey>,
  sources: [Int?],
  z: Lane,
  creature: Creature,
) {
  require near.size == blocked.size, far.size == blocked.size
  proved require terrain.chunks.has(key), are_sources(terrain, key, creature.width, sources)
  proved require first == terrain.chunks[key].first,
    first + blocked.size == terrain.height / band_levels + 1
  claim are_marks(terrain, creature, key, z, blocked, first)

  spec base = band_levels * first
  if creature.width == 1 {
    blocked.fill(zeros)
    add_line(edit blocked, first, terrain, sources[0], z)
    prove every band in 0..blocked.size {
      every x in 0..chunk_side {
        blocked[band][x] == strips(terrain, key, x, z, first + band, 1, 1)
      }
    }
  } else {
    widen(edit blocked, edit near, edit far, first, terrain, key, sources, z, creature.width)
  }

  prove every x in 0..chunk_side {
    every level in 0..terrain.height - base {
      is_marked(blocked, x, level)
        != is_open_box(terrain, 16 * key.x + x, base + level, 16 * key.z + z, creature.width, 1)
    }
  } by {
    fit.square_has_cells(terrain, key, x, base + level, z, creature.width)
  }

  block_ceiling(edit blocked, terrain.height % band_levels)
  heighten(edit blocked, creature.height)
  prove every x in 0..chunk_side {
    every y in 0..1 << 17 {
      is_marked(blocked, x, y - base) != fits(terrain, creature, key, x, y, z)
    }
  } by {
    if y < base {
      fit.none_fits_in_rock(terrain, creature, key, x, y, z)
    } else {
      fit.fits_by_levels(terrain, creature, key, x, y, z)
    }
  }

  prove first == 0 or every x in 0..chunk_side { not fits(terrain, creature, key, x, 0, z) }

  if first == 0 { block_void(edit blocked) }
}

// Blocks the last band from one of its levels up.
inline fn block_ceiling(edit blocked: [Lanes], bit: Int) {
  require 0 <= bit < band_levels, blocked.size > 0
  claim every x in 0..chunk_side {
    every level in 0..1 << 18 {
      is_marked(blocked, x, level)
        == (is_marked(old blocked, x, level) or level >= band_levels * (blocked.size - 1) + bit)
    }
  }

  ceiling = all_solid <<% bit
  prove every other in 0..16 { has_bit(ceiling, other) == (other >= bit) } by bits
  words = blocked[blocked.size - 1]
  blocked[blocked.size - 1] = lanes(x => words[x] | ceiling)
}

// How many chunks a body can reach into along x or z, counting the one that has its low corner.
pub inline fn chunks_across(width: Extent) -> Size { (width - 1).ceil_div(chunk_side) + 1 }

pub spec fn are_sources(terrain: Terrain, key: ChunkKey, width: Extent, sources: [Int?]) -> Bool {
  opaque

  across = chunks_across(width)
  sources.size == across * across and every index, listed in sources {
    listed == terrain.position_from(key, index % across, index / across)
  }
}

pub proof fn source_is_listed(
  terrain: Terrain,
  key: ChunkKey,
  width: Extent,
  sources: [Int?],
  dx: Int,
  dz: Int,
) {
  spec across = chunks_across(width)

  require are_sources(terrain, key, width, sources), 0 <= dx < across, 0 <= dz < across

  claim 0 <= across * dz + dx < sources.size
    and sources[across * dz + dx] == terrain.position_from(key, dx, dz)
}

// ORs in a chunk's solid cells along line z, where blocked[0] is the band numbered first.
inline fn add_line(edit blocked: [Lanes], first: Size, terrain: Terrain, position: Int?, z: Lane) {
  proved require first + blocked.size <= 4096
  claim every band in 0..blocked.size {
    every x in 0..chunk_side {
      blocked[band][x] == (old blocked)[band][x] | terrain.word_in(position, x, z, first + band)
    }
  }

  chunk = terrain.chunks.value_at(position else return blocked.fill(solid))
  for band in first..chunk.first { blocked[band - first] = solid }
  for band in max(first, chunk.first)..chunk.first + chunk.bands.size {
    words = chunk.bands[band - chunk.first][..]
    blocked[band - first] = lanes(x => blocked[band - first][x] | words[chunk_side * z + x])
  }
}

// Sets the bit of each cell that's the low corner of a square of width by width cells that isn't
// all open. It combines columns along z and then along x, which takes 2 * width passes and not
// width².
inline fn widen(
  edit blocked: [Lanes],
  edit near: [Lanes],
  edit far: [Lanes],
  first: Size,
  terrain: Terrain,
  key: ProofOnly<ChunkKey>,
  sources: [Int?],
  z: Lane,
  width: Extent,
) {
  require near.size == blocked.size, far.size == blocked.size
  proved require are_sources(terrain, key, width, sources), first + blocked.size <= 4096
  claim every band in 0..blocked.size {
    every x in 0..chunk_side {
      blocked[band][x] == strips(terrain, key, x, z, first + band, width, width)
    }
  }

  for dx in 0..width.ceil_div(chunk_side) + 1 {
    invariant dx == 0 or every band in 0..blocked.size {
      every x in 0..chunk_side {
        blocked[band][x]
          == strips(terrain, key, x, z, first + band, width, min(chunk_side * (dx - 1), width))
      }
    }

    invariant dx == 0 or dx > chunks_across(width) or every band in 0..blocked.size {
      every x in 0..chunk_side {
        near[band][x] == strip(terrain, key, chunk_side * (dx - 1) + x, z, first + band, width)
      }
    }

    far.fill(zeros)
    if dx < chunks_across(width) {
      add_strips(edit far, first, terrain, key, sources, dx, z, width)
    }

    // Slides the columns of this chunk and the one before it westward, one at a time.
    for band in 0..blocked.size {
      invariant every done in 0..band {
        near[done] == far[done] and every x in 0..chunk_side {
          blocked[done][x]
            == strips(terrain, key, x, z, first + done, width, min(chunk_side * dx, width))
        }
      }

      var here = near[band], next = far[band], covered = blocked[band]
      if dx == 0 {
        covered = zeros
      } else {
        for slid in 0..min(chunk_side, width - chunk_side * (dx - 1)) {
          invariant every x in 0..chunk_side - slid { next[x] == far[band][x + slid] }
          invariant every x in 0..chunk_side {
            covered[x]
              == strips(terrain, key, x, z, first + band, width, chunk_side * (dx - 1) + slid)
          }

          prove every x in 0..chunk_side {
            here[x] == strip(terrain, key, x + chunk_side * (dx - 1) + slid, z, first + band, width)
          }

          covered = lanes(x => covered[x] | here[x])
          here = from_east(here, next)
          next = from_east(next, zeros)
        }
      }

      blocked[band] = covered
      near[band] = far[band]
    }
  }
}

// ORs the lines z..z + width into blank bands, from the chunks that are dx to the east.
inline fn add_strips(
  edit far: [Lanes],
  first: Size,
  terrain: Terrain,
  key: ProofOnly<ChunkKey>,
  sources: [Int?],
  dx: Size,
  z: Lane,
  width: Extent,
) {
  proved require are_sources(terrain, key, width, sources), dx < chunks_across(width)
  proved require first + far.size <= 4096, every band in far { band == zeros }
  claim every band in 0..far.size {
    every x in 0..chunk_side {
      far[band][x] == strip(terrain, key, chunk_side * dx + x, z, first + band, width)
    }
  }

  for line in z..z + width {
    invariant every band in 0..far.size {
      every x in 0..chunk_side {
        far[band][x] == strip(terrain, key, chunk_side * dx + x, z, first + band, line - z)
      }
    }

    position = sources[chunks_across(width) * (line / chunk_side) + dx]

    add_line(edit far, first, terrain, position, line % chunk_side)
  }
}

// Also blocks the height - 1 levels under each blocked one. Each pass doubles the length that's
// been checked. The last band has the ceiling, so all that's over it counts as blocked.
inline fn heighten(edit blocked: [Lanes], height: Extent) {
  claim every x in 0..chunk_side {
    every level in 0..1 << 18 {
      is_marked(blocked, x, level) == has_mark(old blocked, x, level, level + height)
    }
  }

  var checked = 1
  while checked < height {
    invariant every x in 0..chunk_side {
      every level in 0..(1 << 19) - checked {
        is_marked(blocked, x, level) == has_mark(old blocked, x, level, level + checked)
      }
    }

    shift = min(checked, height - checked)
    block_under(edit blocked, shift)
    checked += shift
  }
}

// Also blocks the level that's some distance under each blocked one.
inline fn block_under(edit blocked: [Lanes], shift: Size) {
  claim every x in 0..chunk_side {
    every level in 0..1 << 19 {
      is_marked(blocked, x, level)
        == (is_marked(old blocked, x, level) or is_marked(old blocked, x, level + shift))
    }
  }

  bands = shift / band_levels
  bits = shift % band_levels
  for band in 0..blocked.size {
    invariant every x in 0..chunk_side {
      every level in 0..band_levels * band {
        is_marked(blocked, x, level)
          == (is_marked(old blocked, x, level) or is_marked(old blocked, x, level + shift))
      }
    }

    lower = if band + bands < blocked.size { blocked[band + bands] } else { solid }
    upper = if band + bands + 1 < blocked.size { blocked[band + bands + 1] } else { solid }
    blocked[band] = lanes(x => blocked[band][x] | shifted_down(lower[x], upper[x], bits))
  }
}

// Moves a column down, and fills the top of its word from the word above.
inline fn shifted_down(word: u16, above: u16, shift: Int) -> u16 {
  require 0 <= shift < band_levels
  claim every bit in 0..16 {
    has_bit(result, bit) == (has_bit(word, bit + shift) or has_bit(above, bit + shift - 16))
  } by bits

  (word >> shift) | (above <<% 1 <<% (band_levels - 1 - shift))
}

// Blocks the open levels from level 0 up, since there's nothing under them to stand on.
inline fn block_void(edit blocked: [Lanes]) {
  claim every x in 0..chunk_side {
    every level in 0..band_levels * blocked.size {
      is_marked(blocked, x, level)
        == (is_marked(old blocked, x, level) or not has_mark(old blocked, x, 0, level))
    }
  }

  var is_void = [u16(1); chunk_side]
  for band in 0..blocked.size {
    invariant every left in band..blocked.size { blocked[left] == (old blocked)[left] }
    invariant every x in 0..chunk_side {
      is_void[x] == if has_mark(old blocked, x, 0, band_levels * band) { 0 } else { 1 }
    }

    invariant every x in 0..chunk_side {
      every level in 0..band_levels * band {
        is_marked(blocked, x, level)
          == (is_marked(old blocked, x, level) or not has_mark(old blocked, x, 0, level))
      }
    }

    words = blocked[band]
    prove every x in 0..chunk_side {
      every level in band_levels * band..band_levels * band + 17 {
        has_mark(old blocked, x, 0, level)
          == (is_void[x] == 0 or words[x].trailing_zeros() < level - band_levels * band)
      }
    } by {
      marks_in_band(old blocked, x, band, level)
    }

    spec before = blocked
    blocked[band] = lanes(x => with_void(words[x], is_void[x]))
    prove every x in 0..chunk_side {
      every level in 0..band_levels * band + band_levels {
        is_marked(blocked, x, level)
          == (is_marked(old blocked, x, level) or not has_mark(old blocked, x, 0, level))
      }
    } by {
      if level < band_levels * band {
        prove is_marked(blocked, x, level) == is_marked(before, x, level)
      }
    }

    is_void = lanes(x => if words[x] == 0 { is_void[x] } else { 0 })
    if is_zero(is_void) {
      prove every x in 0..chunk_side {
        has_mark(old blocked, x, 0, band_levels * band + band_levels)
      }

      return
    }
  }
}

proof fn marks_in_band(bands: [Lanes], x: Lane, band: Int, level: Int) {
  require 0 <= band < bands.size, 0 <= level - band_levels * band <= band_levels
  claim has_mark(bands, x, 0, level)
    == (has_mark(bands, x, 0, band_levels * band)
      or bands[band][x].trailing_zeros() < level - band_levels * band)

  prove bands[band][x] == 0
    or is_marked(bands, x, band_levels * band + bands[band][x].trailing_zeros())
}

pub proof fn lowest_bit(word: u16) {
  claim (word == 0) == (word.trailing_zeros() == 16) by bits
  claim word == 0 or has_bit(word, word.trailing_zeros()) by bits
  claim every bit in 0..16 { bit >= word.trailing_zeros() or not has_bit(word, bit) } by bits
}

// If is_void is 1, sets the bits under the lowest set one.
inline fn with_void(word: u16, is_void: u16) -> u16 {
  claim every bit in 0..16 {
    is_void > 1
      or has_bit(result, bit)
        == (has_bit(word, bit) or is_void == 1 and bit <= word.trailing_zeros())
  } by bits

  word | (word -% is_void)
}
