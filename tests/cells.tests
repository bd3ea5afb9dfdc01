import walkers { Cell, World }

fn is_speckled(cell: Cell) -> Bool { (3 * cell.x + 5 * cell.y + 7 * cell.z) % 11 == 0 }

test "a chunk reads back as it was loaded" {
  height = each(1, 63, 64, 65, 130)
  var world = World(height)
  world.load(-1, 2, is_speckled)
  for x in -17..=0 {
    for z in [31, 32, 40, 47, 48] {
      for y in -1..=height {
        cell = Cell(x, y, z)
        is_loaded = -16 <= x < 0 and 32 <= z < 48 and 0 <= y < height
        expect world.is_solid(cell) == if is_loaded { some(is_speckled(cell)) } else { none }
      }
    }
  }
}

test "packed columns have the documented layout" {
  var world = World(100), slabs = [[u64(0); 256]; 2]
  slabs[1][16 * 3 + 5] = 0b100
  world.load_packed(1, 0, slabs)
  expect world.is_solid(Cell(21, 66, 3)) == true
  expect world.is_solid(Cell(21, 2, 3)) == false and world.is_solid(Cell(19, 66, 5)) == false
}

test "a packed chunk of the wrong shape is refused, and the old one stays" {
  var world = World(10)
  world.load(0, 0, _ => true)
  expect world.load_packed(0, 0, []) fails :wrong_slab_count
  expect world.load_packed(0, 0, [[u64(0); 256]; 2]) fails :wrong_slab_count
  expect world.load_packed(0, 0, [[u64(1) << 10; 256]]) fails :solid_above_top
  expect world.is_solid(Cell(0, 0, 0)) == true
}

test "a cell can be filled and dug out" {
  var world = World(70)
  world.load(-1, -1, _ => false)
  cell = Cell(-1, each(0, 63, 64, 69), -16)
  for is_solid in [true, true, false, false] {
    world.set_solid(cell, is_solid)
    expect world.is_solid(cell) == is_solid and world.is_solid(Cell(-2, cell.y, -16)) == false
  }
}

test "a cell outside the loaded world can't be edited" {
  var world = World(8)
  world.load(0, 0, _ => false)
  world.load(1, 0, _ => false)
  world.unload(1, 0)
  cell = each(Cell(16, 0, 0), Cell(0, -1, 0), Cell(0, 8, 0), Cell(Int.min_value(), 0, 0))
  expect world.set_solid(cell, true) fails :not_loaded
}

test "digging deep in the rock or building high in the sky changes just that cell" {
  ground = each(0, 48, 50, 100)
  var world = World(100)
  world.load(0, 0, cell => cell.y < ground)
  edited = [Cell(3, each(0, 31, 47, 48), 9), Cell(3, each(49, 64, 99), 9)]
  for cell in edited { world.set_solid(cell, cell.y >= ground) }
  for x in 2..=3 {
    for y in 0..100 {
      cell = Cell(x, y, 9)
      expect world.is_solid(cell) == ((y < ground) != edited.has(cell))
    }
  }
}
