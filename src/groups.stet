// Sorts a chunk's spots into groups. Two spots are in the same group exactly when a creature can
// get from each to the other without leaving the chunk.
import graph { Graph, UnionFind }
import ./geometry { Column, Side, chunk_columns, chunk_side, column_beside }
import ./movement { Creature }
import ./moves { each_landing }
import ./room { Room }

// A step that can't be taken back.
pub data Ledge { from: u32, to: u32, from_column: u8, to_column: u8 }

// of_spot has each spot's group, by its column and then its rank, from starts[column]. The ledges
// are all the steps that lead from one group to another.
pub data Groups {
  count: Size,
  starts: [u32; chunk_columns + 1],
  of_spot: List<u32>,
  ledges: List<Ledge>,
}

// Nearly all steps go both ways, so union-find first joins those into patches. The slower search
// for cycles, such as a drop with stairs back up, then has only a few patches to look at.
pub fn Groups.new(room: Room, creature: Creature) -> Groups {
  var patches = UnionFind.new(), ledges = List<Ledge>()
  var starts = [u32(0); chunk_columns + 1]
  for column in 0..chunk_columns {
    starts[column + 1] = starts[column] + u32(room.count(column))
  }

  each_inner_step((column, side, next_column) => {
    for rank in 0..room.count(column) {
      floor = room.span(column, rank)?.floor else panic("it was counted")
      each_landing(room, room, column, rank, side, creature, landing => {
        from = starts[column] + u32(rank)
        to = starts[next_column] + u32(landing)
        if creature.can_rise(
          floor - (room.span(next_column, landing)?.floor else panic("no spot"))
        ) {
          _ = patches.union(from, to)
        } else {
          ledges.push(Ledge { from, to, from_column: u8(column), to_column: u8(next_column) })
        }
      })
    }
  })

  // A patch's root is its lowest spot, so it's numbered before the others need it.
  var count = 0, of_spot = List.filled(starts[chunk_columns], u32(0))
  for spot, root in patches.labels(starts[chunk_columns]) {
    of_spot[spot] = if root == spot { u32(count) } else { of_spot[root] }
    count += Int(root == spot)
  }

  relabel(edit ledges, of_spot)
  var groups = Groups { count, starts, of_spot, ledges }
  if not groups.ledges.is_empty() { groups.merge_cycles() }
  groups
}

fn Groups.merge_cycles(edit self) {
  edges = @ledges.map(ledge => (Int(ledge.from), Int(ledge.to)))
  drops = Graph.from_edges(@count, edges) else panic("a chunk has fewer than 2^30 steps")
  components = drops.strongly_connected_components()
  @count = components.count
  for edit group in @of_spot { group = components.labels[group] }
  relabel(edit @ledges, components.labels)
}

// Renames both ends of each ledge, and drops those that then lead nowhere new.
fn relabel(edit ledges: List<Ledge>, labels: [u32]) {
  for edit ledge in ledges {
    ledge.from = labels[ledge.from]
    ledge.to = labels[ledge.to]
  }

  ledges.retain(ledge => ledge.from != ledge.to)
}

inline fn each_inner_step(visit: fn(Column, Side, Column)) {
  for column in 0..chunk_columns {
    for (side, back) in [(Side.west, Side.east), (Side.north, Side.south)] {
      (next_column, is_outside) = column_beside(column, side)
      if is_outside { continue }
      visit(column, side, next_column)
      visit(next_column, back, column)
    }
  }
}

pub inline fn Groups.of(self, column: Column, rank: Int) -> u32 { @of_spot[@starts[column] + rank] }
