// A breadth-first search, to judge the package's own searches by. It asks only for single steps.
import walkers { Cell, Creature, World }

// Returns the fewest steps to each spot that's within a limit, nearest first.
pub fn plain_distances(
  edit world: World,
  creature: Creature,
  from: Cell,
  limit: Int = Int.max_value(),
) -> Map<Cell, Int> {
  var distances = Map.of_pairs([(from, 0)]), done = 0
  while done < distances.size and distances.value_at(done) < limit {
    steps = distances.value_at(done) + 1
    for next in world.steps_from(creature, distances.key_at(done)) {
      if not distances.has(next) { distances[next] = steps }
    }

    done += 1
  }

  distances
}
