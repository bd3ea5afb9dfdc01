// Looks at the groups around a start, before a search of the spots there. That's far quicker, and
// rules out most places that only look near, such as a tunnel under the start.
import ./geometry { Interval }
import ./layer { Layer, Spot }
import ./terrain { Terrain }

// The set is kept between searches, to save allocating it.
pub type Vicinity { nodes: Set<u32> = Set() }

pub fn Vicinity.new() -> Vicinity { Vicinity {} }

// Whether some chain of groups leads from the start to a node that's wanted. A link is followed
// only if it lands close enough. `is_close` is given the box of columns where it lands, along x and
// z from the start.
pub inline fn Vicinity.has_chain(
  edit self,
  terrain: Terrain,
  layer: Layer,
  start: Spot,
  is_wanted: fn(u32) -> Bool,
  is_close: fn(Interval, Interval) -> Bool,
) -> Bool {
  from = layer.cell_of(terrain, start)
  @nodes.clear()
  @nodes.add(layer.node_of(start))
  var done = 0
  while done < @nodes.size {
    node = copy @nodes.key_at(done)
    if is_wanted(node) { return true }
    corner = terrain.chunks.key_at(layer.network.nodes[node].area).cell(0, 0)
    (dx, dz) = (corner.x - from.x, corner.z - from.z)
    for link in layer.network.links(node) {
      xs = Interval { low: dx + link.ends.low_x, high: dx + link.ends.high_x }
      zs = Interval { low: dz + link.ends.low_z, high: dz + link.ends.high_z }
      if is_close(xs, zs) { @nodes.add(link.to) }
    }

    done += 1
  }

  false
}
