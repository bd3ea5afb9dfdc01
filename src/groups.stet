// Sorts a chunk's spots into groups. Two spots are in the same group exactly when a creature can
// get from each to the other without leaving the chunk.
import graph { Graph, UnionFind }
import ./geometry { Column, chunk_columns, chunk_side }
import ./movement { Creature }
import ./room { Room, each_contact }

// A step that can't be taken back.
pub data Ledge { from: u32, to: u32, from_column: u8, to_column: u8 }

// of_spot has each spot's group. The ledges are all the steps that lead from one group to another.
pub data Groups { count: Size, of_spot: List<u32>, ledges: List<Ledge> }

// Nearly all steps go both ways, so union-find first joins those into patches. The slower search
// for cycles, such as a drop with stairs back up, then has only a few patches to look at.
pub fn Groups.new(room: Room, creature: Creature) -> Groups {
  var patches = UnionFind.new(), ledges = List<Ledge>()
  each_neighboring_pair((column, next_column) => {
    each_contact(room, column, room, next_column, (spot, next, rise) => {
      match (creature.can_rise(rise), creature.can_rise(-rise)) {
        (true, true) => _ = patches.union(spot, next)
        (true, false) => ledges.push(Ledge {
          from: spot,
          to: next,
          from_column: u8(column),
          to_column: u8(next_column),
        })
        (false, true) => ledges.push(Ledge {
          from: next,
          to: spot,
          from_column: u8(next_column),
          to_column: u8(column),
        })
        (false, false) => {}
      }
    })
  })

  // A patch's root is its lowest spot, so it's numbered before the others need it.
  var count = 0, of_spot = List.filled(room.spans.size, u32(0))
  for spot, root in patches.labels(room.spans.size) {
    of_spot[spot] = if root == spot { u32(count) } else { of_spot[root] }
    count += Int(root == spot)
  }

  relabel(edit ledges, of_spot)
  var groups = Groups { count, of_spot, ledges }
  if not groups.ledges.is_empty() { groups.merge_cycles() }
  groups
}

fn Groups.merge_cycles(edit self) {
  edges = @ledges.map(ledge => (Int(ledge.from), Int(ledge.to)))
  drops = Graph.from_edges(@count, edges) else panic("a chunk has fewer than 2^30 steps")
  components = drops.strongly_connected_components()
  @count = components.count
  for edit group in @of_spot { group = components.labels[group] }
  relabel(edit @ledges, components.labels)
}

// Renames both ends of each ledge, and drops those that then lead nowhere new.
fn relabel(edit ledges: List<Ledge>, labels: [u32]) {
  for edit ledge in ledges {
    ledge.from = labels[ledge.from]
    ledge.to = labels[ledge.to]
  }

  ledges.retain(ledge => ledge.from != ledge.to)
}

inline fn each_neighboring_pair(visit: fn(Column, Column)) {
  for column in 0..chunk_columns {
    if column % chunk_side > 0 { visit(column - 1, column) }
    if column >= chunk_side { visit(column - chunk_side, column) }
  }
}
