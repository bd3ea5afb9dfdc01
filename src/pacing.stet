// Why a creature that keeps asking as it walks can't pace.
//
// It may ask again from any spot of its last answer, and nothing is remembered in between. So there
// has to be one measure, which doesn't depend on where it asks from, that's lower at every later
// spot of an answer than at its first. Each point below names the code that it rests on. The
// argument isn't proved. tests/walks.tests and test/walks.stet try it in random worlds, and
// tests/plain.tests mirrors points 2 to 4. No random walk has failed without the settling in point
// 4 or the aim in point 6, so passing those tests doesn't show that a change there is safe.
//
// For routes:
// 1. Within 64 steps, the measure is the steps that are left, since every answer is a shortest one
//    (`ShortcutSearch.find`). Further off, it's the rank of the creature's group, and then its
//    place in that group.
// 2. A group's rank is the fewest detours on a chain from it, then how far its chunk is from the
//    goal's, and then its number in that chunk. A corridor has the fewest detours, and estimates of
//    distance only choose among such chains (`is_detour` below, and `CorridorSearch.next`). A link
//    inside a chunk leads to a lower number (groups.stet). So each of a corridor's later groups has
//    a lower rank than its first.
// 3. The corridor is the same from every spot of a group, since its search isn't told where in the
//    group the creature is (`CorridorSearch.begin`).
// 4. A route's first leg ends at the goal, or where the search of the steps first drops or runs out
//    of groups. No way there through the corridor has fewer steps away from the goal. The leg is
//    then settled, and the rest of the route keeps out of the first group (`StepSearch.search`). So
//    a spot's place is the fewest steps away on such a leg, and then how many columns it is from
//    the goal. That falls along the leg.
//
// For approaches with no limit, the same points hold, with these differences:
// 5. Point 1 is about the nearest end (`NearestSearch.find_end`). The corridor is to the first
//    group with the best score that comes up, so no such group takes fewer detours
//    (`Pursuit.find`). The goal in that group depends only on the corridor (`Pursuit.destination`).
// 6. The search heads for whichever target is closest to each chunk, and that may change on the
//    way. So a chunk's gap takes the place of its distance from the goal's. A link that isn't a
//    detour stays in its chunk or leads to one with a smaller gap (`aim` below).
//
// An approach with a limit is a shortest route to the best spot within that limit. From further
// along it, that spot is still within the limit, so the next answer has a better end or fewer steps
// (`ApproachSearch.find`).
import ./geometry { ChunkKey, Extent, chunk_side }

// A detour is a link into a chunk that's further from the goal's.
pub inline fn is_detour(from: ChunkKey, to: ChunkKey, goal: ChunkKey) -> Bool {
  goal.chunks_from(to) > goal.chunks_from(from)
}

// Along one axis, returns where to head from the chunk that begins at `first`, to get the middle of
// a body over a target. That's outside the chunk only if leaving it would narrow the gap.
pub inline fn aim(target: Int, first: Int, width: Extent) -> Int {
  claim (result < first) == (target < first)
  claim (result >= first + chunk_side) == (target >= first + chunk_side + width - 1)

  middle = target - width / 2
  last = first + chunk_side - 1
  if first <= target < last + width { middle.clamp(first, last) } else { middle }
}
