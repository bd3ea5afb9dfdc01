// The spots where an approach may end, and an estimate of how far it is to the nearest.
import ./geometry { Interval }
import ./layer { Layer, Spot }
import ./spot_set { SpotSet }

const empty = Interval { low: 1 << 40, high: -(1 << 40) }

// An octagon around some columns, as the values that they have of x, z, x + z and x - z. It's a
// close fit for the ends around one target, and takes no longer to measure from if there are many.
pub type Outline {
  xs: Interval = empty,
  zs: Interval = empty,
  sums: Interval = empty,
  differences: Interval = empty,
}

// No column of a box is fewer steps than this from one in the outline. For a single column, a step
// changes that by at most 1.
pub inline fn Outline.distance(self, xs: Interval, zs: Interval) -> Int {
  straight = @xs.gap(xs.low, xs.high) + @zs.gap(zs.low, zs.high)
  slanted = max(
    @sums.gap(xs.low + zs.low, xs.high + zs.high),
    @differences.gap(xs.low - zs.high, xs.high - zs.low),
  )
  max(straight, slanted)
}

pub inline fn Outline.distance_from(self, x: Int, z: Int) -> Int {
  @distance(Interval { low: x, high: x }, Interval { low: z, high: z })
}

// The outline and the nodes are just those of the ends that are near the start. The outline is
// measured from there.
pub type Ends {
  pub readonly spots: SpotSet = SpotSet.new(),
  pub readonly nodes: Set<u32> = Set(),
  pub readonly outline: Outline = Outline {},
}

pub fn Ends.new() -> Ends { Ends {} }

pub fn Ends.reset(edit self, layer: Layer) {
  @spots.reset(layer)
  @nodes.clear()
  @outline = Outline {}
}

// Adds an end that's dx and dz columns from the start. It's near if it could be within some steps.
pub inline fn Ends.add(edit self, layer: Layer, spot: Spot, dx: Int, dz: Int, most_steps: Int) {
  _ = @spots.add(layer, spot)
  if dx.abs() + dz.abs() > most_steps { return }
  @nodes.add(layer.node_of(spot))
  @outline.xs.include(dx)
  @outline.zs.include(dz)
  @outline.sums.include(dx + dz)
  @outline.differences.include(dx - dz)
}
