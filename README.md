# walkers
A Stet package that routes creatures of different sizes through an editable world of blocks: through
caves, under overhangs, and down ledges that they can't climb back. You supply the solid cells and
each creature's size and limits.

Add it to a project with `stet add PATH/TO/THIS/FOLDER game/walkers`.

```stet
import game/walkers { Cell, Creature, World }

fn main() {
  // Two chunks of ground, with a ledge at x = 20 that's two blocks high.
  var world = World(64)
  for chunk_x in 0..2 { world.load(chunk_x, 0, cell => cell.y < if cell.x < 20 { 12 } else { 10 }) }

  zombie = Creature { width: 1, height: 2, max_jump: 1, max_drop: 3 }
  top = Cell(2, 12, 5)
  bottom = Cell(30, 10, 5)
  route = world.route(zombie, top, bottom)
  Console.print("{route.size - 1} steps")  // 28 steps
  Console.print("way back: {world.can_reach(zombie, bottom, top)}")  // way back: false

  world.set_solid(Cell(10, 13, 5), true)
  if world.first_fault(zombie, route) is some(fault) {
    Console.print("step {fault.index} is {fault.reason.name}")  // step 8 is blocked
  }
}
```

demo/main.stet draws some routes through a cave. Build it with `stet build demo/main.stet -o tmp/demo`.

## How creatures move
- y points up. A world has levels `0..height`, and chunks of 16 by 16 columns that you load and
  unload anywhere. The top of the world is a ceiling, so leave some air over the highest block.
- A body is `width` by `height` by `width` cells. Its *spot* is its cell with the lowest x, y and z.
  It can stand where all its cells are loaded and open, and at least one block is right under it.
- A step goes to the next column along x or z, and up by at most `max_jump` or down by at most
  `max_drop`. The creature goes straight up, then across, then straight down, and its whole body
  needs room all the way.
- Heights, widths and limits go up to 65,535.
- If there's a route of 64 steps or fewer, `route` returns a shortest one, wherever the chunk borders
  lie. A jump or a drop counts as one step. A longer route has no bound on its length.

## Calls
| On a `World` | What it does |
|-|-|
| `load(x, z, is_solid)` | Adds or replaces a chunk, by asking about each cell. |
| `load_packed(x, z, slabs)` | The same, from 256 words for each 64 levels. This is the fast way. |
| `unload(x, z)` | Removes a chunk. |
| `set_solid(cell, is_solid)`, `is_solid(cell)` | Places, digs or reads a block. |
| `route(creature, from, to)` | Returns each spot from start to goal, or fails with `:cannot_stand_at_start`, `:cannot_stand_at_goal` or `:unreachable`. |
| `can_reach(creature, from, to)` | Says whether there's a route, without filling in its steps. |
| `first_fault(creature, route)` | Flags the first spot that's now `:blocked`, has `:no_floor` or is `:out_of_reach`. Call it after edits, on the part of the route that's left, which is the quickest to check. |
| `can_stand(creature, spot)` | Says whether it can stand there. |
| `spots_in_column(creature, x, z)` | Lists where it can stand, as for choosing a goal. |
| `steps_from(creature, spot)` | Lists where it can walk, jump or drop next. |
| `prepare(creature)` | Rebuilds now what the next question would have to. The first time, that's every chunk. A large rebuild uses all cores. |
| `forget(creature)` | Frees what's kept for that kind of creature. |

The world keeps a graph for each distinct `Creature` value that you pass to `prepare`, `route`,
`can_reach`, `spots_in_column` or `steps_from`, so give creatures of one kind the same numbers.

## How it works
| In src/ | Its job |
|-|-|
| terrain | Stores each column as bits, leaving out the rock below a chunk and the sky above it. |
| survey, marks, spans, room | Find spots and their headroom by shifting column masks, 16 columns at a time, and store them. |
| moves | Works out where a step to each side leads from each spot. |
| patches, groups | Group the spots of a chunk that can all reach each other. |
| links, area, layer | Keep the directed graph of groups. An edit redoes just the lines from which a body could cover the cell. It regroups a chunk only if its moves change, and relinks only the borders that change. |
| corridor, queue, catchment | Search that graph from the start, and backward from the goal in case it's cut off. |
| board, steps | Fill in the steps through the groups that were chosen, and check each one. The board holds 65,536 floors of chunks, and a route that crosses more is filled in a stretch at a time. |
| shortcut | If the goal may be within 64 steps, searches the spots around both ends for a shorter route than that, and checks it. |
| movement, rules | Check a route against the cells, and state what that check means. |
| faults, traces | Spare most of that check for a prepared creature. The latest long routes are remembered, and looked at again only in chunks that have changed. Other steps are checked against the stored spots. |
| fit, edits, proofs/ | Hold the terms and lemmas that only proofs use. |

## Speed and memory
These are median times for a creature of 1 by 2 in a landscape of 2048 by 128 by 2048 cells with
hills, trees and tunnels. To measure your own, run what `stet build bench/main.stet -o tmp/bench`
builds.

| Job | Time |
|-|-|
| Preparing all 16,384 chunks | 0.05 s on four cores, and 0.15 s on one |
| A route to a goal within 24 columns | 5 µs |
| A route to anywhere, of 1,500 steps on average | 0.16 ms, and 2.5 ms for the slowest of 1,000 |
| Checking such a route, where nothing has changed | 4 µs |
| Refusing a goal in a sealed cave or up a tree | 2 to 4 µs |
| Digging a block and rebuilding | 3 µs |

That landscape takes 27 MB, and each kind of creature up to 45 MB more. Of that, about 64 bytes a
chunk at most go to remembered routes, or 16 KB in a small world.

bench/game.stet loads it, prepares four kinds of creature, and plays 2,000 ticks with 10,000 edits,
24,000 requests for routes and 100,000 checks, in about 2 s. Looking for short cuts adds about 6% to
that.

It costs nothing if the route is already straight, or the goal is more than 64 columns away, counting
along x and z together. Otherwise the package has to find a short cut or rule one out, even if the
way then turns out to be long. Among dense fences, with goals within 24 columns, that takes the mean
from 3 to 8 µs for routes of up to 64 steps, and from 35 to 50 µs for longer ones.

No bound is promised on a route's length if the shortest has more than 64 steps. Long routes sampled
in the landscape are 1% longer than the shortest, and about 10% at worst. Just past the limit, one
detour counts for more. Of 98,000 goals that are 65 to 80 steps away, 95% got a shortest route and
about 1 in 500 got one that's over 25% longer. The worst had 101 steps where 65 do, and wider
creatures fare a little worse. Walls and mazes can do worse still, since such a route stays in one
chunk if it can, however much shorter the way through the next one is.

If the start and the goal are in two large regions that aren't joined, a refusal may search all of
the start's, unless the goal's is far smaller. That takes 2 ms for half of the landscape, and 12 ms
for as much very rough ground.

The layout suits columns with a few floors. A route pays for the deepest column of each chunk that it
crosses, so one column of 120 floors in each makes it over ten times as slow. An edit may regroup its
whole chunk, which took 2 to 5 ms with 64 floors in every column. With stairs between all of those, a
route to a goal within 24 columns took up to 20 ms, and looking for a short cut was half of the mean.

## What's proved and what's tested
src/rules.stet states the rules of movement, in terms of what `is_solid` says of single cells.
proved.stet restates the harms that they rule out, in terms of the public calls.

### Proved
These hold for every call that returns, after any edits, loads and unloads.
- A world has the height that you gave it, and no call changes that.
- `load_packed` stores exactly the cells that you give it. It's refused exactly when it has the wrong
  number of slabs or a solid cell above the top, and then changes nothing. `load` stores what its
  function says, which is proved for a function that looks in any set of cells.
- Loading or unloading a chunk leaves the other chunks' cells alone, and an unloaded chunk's cells
  are outside the world. No question changes a cell.
- `set_solid` sets the cell that you name and no other, and fails exactly when it isn't loaded. It
  then changes nothing.
- `can_stand` is true exactly where the whole body has room and a block is under it, and
  `spots_in_column` lists exactly those spots, lowest first.
- `first_fault` passes a route exactly when every spot and step follows the rules. Otherwise it names
  the first spot that doesn't, with the right reason. So a block anywhere in the body's way is
  flagged, including the headroom for a jump. That covers a creature that has been routed or
  prepared, a route that the world remembers, and edits that haven't been rebuilt yet.
- `route` says that the creature can't stand at the start, or else at the goal, exactly when that's
  so.

So none of those answers is ever out of date. They rest on a claim that every call has to keep:
each stored spot and remembered route is either true to the cells or marked as out of date. The
proofs cover the rebuild of spots on several cores, and stop short of the stored moves, groups and
links, and of the searches that use them.

### Checked on every call
`route` checks each step that it fills in, including those of a short cut, and would panic rather than
return a bad one. Those checks are proved, so a route that's returned goes from the start to the goal
and follows the rules. That the searches never trip them is only tested.

Indexes and sums that aren't proved safe are checked at run time too. No call is proved not to panic.

### Only tested
- `route` finds a route whenever there is one, `can_reach` agrees with it, and `steps_from` lists
  just the steps that the rules allow. So it's only tested that those answers are never out of date.
  They're compared with a model that acts out each step cell by cell, in random worlds that are dug,
  filled, loaded and unloaded between questions. Those are small caves, towers of shelves (for
  `steps_from`) and tunnels through dozens of chunks (for the other two), with widths up to 18 in the
  tunnels.
- A goal within 64 steps gets a shortest route. Lengths are compared with that model's in the same
  caves, towers and tunnels, and in villages of fences, low walls and beams, where goals at 63 and 64
  steps are picked on purpose. The benchmark checks 200,000 more against a breadth-first search.
- `route` chooses the same route as a plain version that keeps nothing between questions, if it fits
  on the board. One that takes several stretches is compared with the model, on a small board.
- The moves, groups and links that are kept after edits are those of a fresh build. A rebuild on
  several cores gives the same ones as rebuilding after each change, with tens to thousands of chunks
  of a prepared world changed at once.
- Digging, loading and unloading rebuild just the chunks from which a body could cover the change,
  for creatures of any width.

The scripts in test/ run the landscape above, the game, whose answers are pinned by a digest on one
core and on four, and the largest sizes. Another makes thousands of changes to a prepared landscape
of 56 by 56 chunks, and compares its answers with a fresh world's and a breadth-first search's.
