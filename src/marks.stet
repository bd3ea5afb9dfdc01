// A search's notes, with a number for each group or each spot. Space is given only to the areas
// that the search touches, so a short search costs the same in a world of any size.

const untouched = -1

// The marks of the area at position p begin at values[bases[p]].
pub type Marks { bases: List<Int> = [], touched: List<u32> = [], values: List<u32> = [] }

pub fn Marks.new() -> Marks { Marks {} }

// Sets every mark to 0.
pub fn Marks.reset(edit self, area_count: Size) {
  for area in @touched { @bases[area] = untouched }
  @touched.clear()
  @values.clear()
  @bases.grow_to(area_count, untouched)
}

pub inline fn Marks.get(self, area: u32, index: u32) -> u32 {
  base = @bases[area]
  if base == untouched { 0 } else { @values[base + index] }
}

// The size is how many marks that area needs.
pub inline fn Marks.set(edit self, area: u32, size: Size, index: u32, value: u32) {
  require index < size

  if @bases[area] == untouched {
    @bases[area] = @values.size
    @touched.push(area)
    @values.grow_by(size, 0)
  }

  @values[@bases[area] + index] = value
}
