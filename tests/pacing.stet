// Judges the answers to a question together, which no look at one of them can do.
import graph { Graph }
import walkers { Cell }

// A creature sets out from a spot, takes any number of the steps of each answer, and asks again.
// This tries every way to do that, and returns a spot that it could ask from twice.
pub fn find_repeat<E>(start: Cell, ask: fn(Cell) -> List<Cell> fails E) -> Cell? fails E {
  var spots = Set.of([start]), moves = List<(Int, Int)>(), done = 0
  while done < spots.size {
    route = ask(spots.key_at(done))
    for stop in route[1..] {
      spots.add(stop)
      moves.push((done, spots.position(stop) else panic("it was just added")))
    }

    done += 1
  }

  ways = Graph.from_edges(spots.size, moves) else panic("there are too many moves")
  _ = ways.reverse_toposort() catch cycle { return spots.key_at(cycle.nodes[0]) }
  none
}
