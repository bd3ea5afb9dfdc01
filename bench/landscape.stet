// A world for timing, with hills, cliffs, trees, and two layers of tunnels that sometimes come to
// the surface.
import shading { noise }
import vectors { Vec2 }
import walkers { Slab, World }
import /support/plots { Plot }

pub const height = 128

pub fn world(plot: Plot) -> World {
  var loaded = World(height)
  for (x, z) in plot.chunks() { loaded.load_packed(x, z, chunk(x, z)) }
  loaded
}

pub fn chunk(chunk_x: Int, chunk_z: Int) -> [Slab; 2] {
  var slabs = [[u64(0); 256]; 2]
  for column in 0..256 {
    x = 16 * chunk_x + column % 16
    z = 16 * chunk_z + column / 16
    ground = 40
      + scaled(x, z, 90, 40)
      + scaled(x, z, 23, 10)
      + scaled(x, z, 7, 3)
      + if scaled(x, z, 61, 100) > 62 { 3 } else { 0 }
    set_levels(edit slabs, column, 0, ground, true)

    // Each tree has a trunk in the middle of a 3 by 3 crown.
    if has_tree(x, z) {
      is_trunk = x % 8 == 1 and z % 8 == 1
      set_levels(edit slabs, column, if is_trunk { ground } else { ground + 3 }, ground + 6, true)
    }

    for (size, lowest) in [(37, 6), (53, 30)] {
      off_center = (scaled(x, z, size, 100) - 50).abs()
      floor = lowest + scaled(x, z, 2 * size, 45)
      if off_center < 7 {
        set_levels(edit slabs, column, floor, floor + 5 - off_center / 2, false)
      }
    }
  }

  slabs
}

pub fn has_tree(x: Int, z: Int) -> Bool {
  scaled(x / 8 * 8, z / 8 * 8, 3, 100) > 65 and x % 8 < 3 and z % 8 < 3
}

// Returns smooth noise from 0 to most, whose bumps are about size apart.
fn scaled(x: Int, z: Int, size: Int, most: Int) -> Int {
  at = Vec2 { x: F32(x) / F32(size) + F32(size), y: F32(z) / F32(size) }
  (noise(at) * F32(most)).to_int_clamped(0, most)
}

fn set_levels(edit slabs: [Slab; 2], column: Int, low: Int, high: Int, is_solid: Bool) {
  for y in low..high {
    bit = u64(1) << (y % 64)
    if is_solid { slabs[y / 64][column] |= bit } else { slabs[y / 64][column] &= ~bit }
  }
}
