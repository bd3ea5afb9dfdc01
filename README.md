# walkers
A Stet package that routes creatures of different sizes through an editable world of blocks: through
caves, under overhangs, and down ledges that they can't climb back. You supply the solid cells and
each creature's size and limits.

Add it to a project with `stet add PATH/TO/THIS/FOLDER game/walkers`.

```stet
import game/walkers { Cell, Creature, World }

fn main() {
  // Two chunks of ground, with a ledge at x = 20 that's two blocks high.
  var world = World(64)
  for chunk_x in 0..2 { world.load(chunk_x, 0, cell => cell.y < if cell.x < 20 { 12 } else { 10 }) }

  zombie = Creature { width: 1, height: 2, max_jump: 1, max_drop: 3 }
  top = Cell(2, 12, 5)
  bottom = Cell(30, 10, 5)
  route = world.route(zombie, top, bottom)
  Console.print("{route.size - 1} steps")  // 28 steps
  Console.print("way back: {world.can_reach(zombie, bottom, top)}")  // way back: false

  world.set_solid(Cell(10, 13, 5), true)
  if world.first_fault(zombie, route) is some(fault) {
    Console.print("step {fault.index} is {fault.reason.name}")  // step 8 is blocked
  }
}
```

demo/main.stet draws some routes through a cave. Build it with `stet build demo/main.stet -o tmp/demo`.

## How creatures move
- y points up. A world has levels `0..height`, and chunks of 16 by 16 columns that you load and
  unload anywhere. The top of the world is a ceiling, so leave some air over the highest block.
- A body is `width` by `height` by `width` cells. Its *spot* is its cell with the lowest x, y and z.
  It can stand where all its cells are loaded and open, and at least one block is right under it.
- A step goes to the next column along x or z, and up by at most `max_jump` or down by at most
  `max_drop`. The creature goes straight up, then across, then straight down, and its whole body
  needs room all the way.
- Heights, widths and limits go up to 65,535.
- If there's a route of 64 steps or fewer, `route` returns a shortest one, wherever the chunk borders
  lie. A jump or a drop counts as one step. A longer route has no bound on its length.
- A creature may take any number of a route's steps and ask again. If nothing else changes, it never
  asks twice from the same spot, so it gets there. The same goes for approaches. The new answer
  needn't be the rest of the old one.

## Cutting corners
A route that's found has only steps along x and z, so it zigzags across open ground. `cut_corners`
smooths that out, for any route, including one of your own.

```stet
import game/walkers { Cell, Creature, World }

fn main() {
  var world = World(12)
  world.load(0, 0, cell => cell.y == 0)

  zombie = Creature { width: 1, height: 2, max_jump: 1, max_drop: 3 }
  route = world.route(zombie, Cell(2, 1, 2), Cell(12, 1, 12))
  cut = world.cut_corners(zombie, route)
  Console.print("{route.size - 1} steps are cut to {cut.size - 1}")  // 20 steps are cut to 10

  // This block is beside the way from (5, 1, 5) to (6, 1, 6), so the body would clip it.
  world.set_solid(Cell(6, 1, 5), true)
  if world.first_fault(zombie, cut) is some(fault) {
    Console.print("step {fault.index} is {fault.reason.name}")  // step 4 is blocked
  }
}
```

- A *diagonal step* goes straight to the column that's one away along both x and z, and stays on its
  level. It needs a floor only at its ends. The body needs room in the whole square that it sweeps,
  so it can't slip past the edge of a block.
- A *corner* is three spots in a row on one level, with one step along x and one along z. Working
  from the start, each corner that has room for a diagonal step loses its middle spot, and cutting
  goes on from its third. So a turn around a block stays as it is.
- A route that has a fault comes back as it is.
- `first_fault` accepts diagonal steps, and its index counts the spots of the route that you give
  it. `route`, `approach`, `can_reach` and `steps_from` never use or count one.

## Chasing
`route` needs a spot where the creature can stand. To go after a player or to a chest, use
`approach`, which takes any cells as targets.

```stet
import game/walkers { Cell, Creature, World }

fn main() {
  // Flat ground, with a pillar at x = 12 that's five blocks high.
  var world = World(16)
  world.load(0, 0, cell => cell.y == 0 or cell.x == 12 and cell.z == 8 and cell.y <= 5)

  zombie = Creature { width: 1, height: 2, max_jump: 1, max_drop: 3 }
  var at = Cell(2, 1, 8)

  // The player jumps, lands, and climbs the pillar. The zombie takes up to six steps each time.
  for player in [Cell(10, 2, 8), Cell(10, 1, 8), Cell(12, 6, 8)] {
    chase = world.approach(zombie, at, [player], reach: 1, limit: 6)
    at = chase.route[chase.route.size - 1]
    Console.print("{chase.outcome.name} at x = {at.x}")
  }
  // falls_short at x = 8
  // arrives at x = 9
  // falls_short at x = 11

  Console.print("{world.touches(zombie, at, Cell(12, 6, 8), reach: 5)}")  // true
}
```

- A standing creature *touches* a target that's in its body, or that an arm gets to from its body in
  at most `reach` moves, from 0 to 16. Each move crosses one face of a cell. The arm may bend, but
  passes only through loaded, open cells. The target may be solid, but has to be loaded.
- The spots that count are all that the creature can get to, or with a `limit` of 0 to 64, those
  within that many steps.
- If any of them touches a target, the `outcome` is `:arrives` and the `route` ends at one. `target`
  is the index of the first target that's touched from there.
- Otherwise it's `:falls_short`, and the route ends at one with the smallest *gap* to any target.
  That's the distance from the body's nearest cell, along x, y and z together, ignoring blocks.
  `target` is the first with that gap.
- If such an end is within 64 steps, the route is the shortest to any of them, so a creature that can
  do no better stays put. Further off, it favors nearer ends, and stops at the first on its way.
- With no limit, a creature will go a long way round to get one cell closer, as through a tunnel to
  just under a player. Give a limit if it shouldn't.

## Calls
| On a `World` | What it does |
|-|-|
| `load(x, z, is_solid)` | Adds or replaces a chunk, by asking about each cell. |
| `load_packed(x, z, slabs)` | The same, from 256 words for each 64 levels. This is the fast way. |
| `unload(x, z)` | Removes a chunk. |
| `set_solid(cell, is_solid)`, `is_solid(cell)` | Places, digs or reads a block. |
| `route(creature, from, to)` | Returns each spot from start to goal, or fails with `:cannot_stand_at_start`, `:cannot_stand_at_goal` or `:unreachable`. |
| `approach(creature, from, targets, reach, limit)` | Gets within reach of any target, or as close as it can. The limit is optional. It fails with `:cannot_stand_at_start`, or else `:no_targets`. |
| `touches(creature, spot, target, reach)` | Says whether it can stand there and touch the target. |
| `can_reach(creature, from, to)` | Says whether there's a route, without filling in its steps. |
| `first_fault(creature, route)` | Flags the first spot that's now `:blocked`, has `:no_floor` or is `:out_of_reach`. Call it after edits, on the part of the route that's left, which is the quickest to check. |
| `cut_corners(creature, route)` | Returns the route with a diagonal step in place of each corner that has room for one. |
| `can_stand(creature, spot)` | Says whether it can stand there. |
| `spots_in_column(creature, x, z)` | Lists where it can stand, as for choosing a goal. |
| `steps_from(creature, spot)` | Lists where it can walk, jump or drop next. |
| `prepare(creature)` | Rebuilds now what the next question would have to. The first time, that's every chunk. A large rebuild uses all cores. |
| `forget(creature)` | Frees what's kept for that kind of creature. |

The world keeps a graph for each distinct `Creature` value that you pass to `prepare`, `route`,
`approach`, `can_reach`, `spots_in_column` or `steps_from`, so give creatures of one kind the same
numbers.

## How it works
| In src/ | Its job |
|-|-|
| terrain | Stores each column as bits, leaving out the rock below a chunk and the sky above it. |
| survey, marks, spans, room | Find spots and their headroom by shifting column masks, 16 columns at a time, and store them. |
| moves | Works out where a step to each side leads from each spot. |
| patches, groups | Group the spots of a chunk that can all reach each other. |
| links, area, layer | Keep the directed graph of groups. An edit redoes just the lines from which a body could cover the cell. It regroups a chunk only if its moves change, and relinks only the borders that change. |
| corridor, queue, catchment | Search that graph for a chain that crosses the fewest chunk borders, and backward from the goal in case it's cut off. That measure is the same wherever the creature asks from, which keeps it from pacing. |
| board, steps | Fill in the steps through the groups that were chosen, and check each one. The board holds 65,536 floors of chunks, and a route that crosses more is filled in a stretch at a time. |
| shortcut, spot_set | If the goal may be within 64 steps, searches the spots around both ends for a shorter route than that, and checks it. |
| arm | Follows an arm outward from a target, a column of bits at a time. |
| targets, ratings | Keep an approach's targets in a tree that bounds them along the axes and the diagonals, and score a chunk's spots and groups by the closest. |
| pursuit, rivals | Search the graph for the group with the best score, and backward from any better ones in case they're cut off. |
| approach, ends, nearest | Fill in the steps to that group, and search the spots for a nearer end that's as good. If none is within the limit, try every spot that is. |
| movement, rules | Check a route against the cells, and state what that check means. |
| faults, traces | Spare most of that check for a prepared creature. The latest long routes are remembered, and looked at again only in chunks that have changed. Other steps are checked against the stored spots. |
| corners | Cuts a route that has passed the check. However wide the body is, a corner takes a look at two columns. |
| fit, edits, proofs/ | Hold the terms and lemmas that only proofs use. |

## Speed and memory
These are median times for a creature of 1 by 2 in a landscape of 2048 by 128 by 2048 cells with
hills, trees and tunnels. To measure your own, run what `stet build bench/main.stet -o tmp/bench`
builds. The times on this page vary by about a third from run to run.

| Job | Time |
|-|-|
| Preparing all 16,384 chunks | 0.05 s on four cores, and 0.2 s on one |
| A route to a goal within 24 columns | 5 µs |
| A route to anywhere, of 1,500 steps on average | 0.15 ms, and 2 to 3 ms for the slowest of 1,000 |
| Checking such a route, where nothing has changed | 4 µs |
| Refusing a goal in a sealed cave or up a tree | 2 to 4 µs |
| Digging a block and rebuilding | 3 µs |

That landscape takes 27 MB, and each kind of creature up to 45 MB more. Of that, about 64 bytes a
chunk at most go to remembered routes, or 16 KB in a small world.

bench/game.stet loads it, prepares four kinds of creature, and plays 2,000 ticks with 10,000 edits,
24,000 requests for routes and 100,000 checks, in about 2 s.

Looking for a short cut costs nothing if the route is already straight, or the goal is more than 64
columns away, counting along x and z together. Otherwise the package has to find a short cut or rule
one out, even if the way then turns out to be long. Among dense fences, with goals within 24
columns, that takes the mean from 5 to 13 µs for routes of up to 64 steps, and from 40 to 60 µs for
longer ones.

No bound is promised on a route's length if the shortest has more than 64 steps. Long routes sampled
in the landscape average about 1% longer than the shortest, and so do the walks of a creature that
asks again after each step. Of 1,900 to goals anywhere, the worst was 10% longer, but one detour counts
for more on a shorter route. Of 98,000 goals that are 65 to 80 steps away, 94% got a shortest route
and about 1 in 500 got one that's over 25% longer. The worst had 140 steps where 76 do, and wider
creatures get the shortest a little less often. Walls and mazes can do worse still, since such a
route crosses as few chunk borders as it can, however much shorter the way through another chunk is.

If a route has to turn away from its goal near the end, the search first rules out every more direct
way. From corner to corner of a plain that's the size of the landscape, that takes about 1 ms.
`can_reach` doesn't need to, and takes 0.1 ms.

If the start and the goal are in two large regions that aren't joined, a refusal may search all of
the start's, unless the goal's is far smaller. That takes 2 ms for half of the landscape, and 12 ms
for as much very rough ground.

The layout suits columns with a few floors. A route pays for the deepest column of each chunk that it
crosses, so one column of 120 floors in each makes it over ten times as slow. An edit may regroup its
whole chunk, which took 2 to 5 ms with 64 floors in every column. With stairs between all of those, a
route to a goal within 24 columns took up to 20 ms, and looking for a short cut was half of the mean.

### Cut routes
These are median times from bench/corners.stet, in the same landscape, for routes of about 1,500
steps with 170 to 190 corners to cut.

| Job | 1 by 2 | 2 by 3 | 3 by 4 |
|-|-|-|-|
| Finding the route | 190 µs | 160 µs | 130 µs |
| Cutting it | 55 µs | 55 µs | 50 µs |
| Checking the cut route | 25 µs | 30 µs | 25 µs |
| Either of those, once a thousand other routes have been found | 45 µs | 45 µs | 45 µs |

The world doesn't remember a cut route, so checking one takes about seven times as long as checking
the route that it found. Both jobs are slower for a creature that hasn't been routed or prepared,
since every spot is then checked against the cells. So are the spots in a chunk that has changed
since it was last rebuilt. Either way, the time is in proportion to the route's length: a patrol of
two million spots takes 0.1 s to check after an edit, and 0.15 s to cut.

### Approaches
These are mean times from bench/chase.stet, in the same landscape, for players within 24 columns and
a reach of 3. The start is any spot, on the surface or in a tunnel.

| Job | 1 by 2 | 2 by 3 | 3 by 4 |
|-|-|-|-|
| A route to any spot that far off | 45 µs | 34 µs | 7 µs |
| Approaching a player who's at any spot, or jumping from it | 80 µs | 80 µs | 28 µs |
| One who's on the surface | 48 µs | 28 µs | 17 µs |
| One who's up a tree | 52 µs | 48 µs | 26 µs |
| One who's sealed in the rock | 74 µs | 58 µs | 23 µs |
| Any of those, with a limit of 64 | 38 to 66 µs | 29 to 59 µs | 14 to 25 µs |
| A hundred players of one of those kinds | 77 to 400 µs | 57 to 230 µs | 72 to 125 µs |

The median for one player is about 15 µs, and the long ways through tunnels make up the rest. The
slowest for one player with a limit take about 1 ms.

Without a limit, falling short of a target that's high in the sky or far outside the world takes
about 0.9 ms. If the start and the target are in two large regions that aren't joined, it takes
twice as long as a refusal, which is 5 ms at worst for half of the landscape, where a refusal takes
2.4. It's slower where thousands of chunks are about equally close. A hundred targets in the sky all
over the landscape take 9 ms, and 17 at worst. One that's 1,000 levels over a plain of that size
takes 7.

A million targets overhead take about 0.3 s with a limit, and up to about 1 s without one, however
high they are and whichever way they slope. If they're the blocks of a platform, whose top has a
million spots that touch them, it takes 3 s with a reach of 3, and five times that with a reach of
16.

In a landscape of 20 by 20 chunks, approaches whose nearest end is over 64 steps away are 0.7%
longer in all than the ways to those ends. As for routes, no bound is promised.

### Two things that can stall a game
- **A long reach for thousands of targets behind a wall.** An arm is followed from each one in turn.
  For the open cells of a sealed cave under the creature's feet, a reach of 16 takes 0.8 s for 9,000
  targets, 7 s for 100,000 and a minute and a half for 900,000. A reach of 3 takes 12 ms, 0.1 s and
  1 s.
- **An edit near a creature that's hundreds wide.** It spoils every chunk from which the body could
  cover the cell. For a width of 256, one block over a route of 2,000 steps makes checking the route
  take 0.4 s, and rebuilding 0.05 s. For 1,024, those take 28 s and 9 s. Prepare such a creature
  before you check its route.

## What's proved and what's tested
src/rules.stet states the rules of movement, of cutting corners and of touching, in terms of what
`is_solid` says of single cells. proved.stet restates the harms that they rule out, in terms of the
public calls.

### Proved
These hold for every call that returns, after any edits, loads and unloads.
- A world has the height that you gave it, and no call changes that.
- `load_packed` stores exactly the cells that you give it. It's refused exactly when it has the wrong
  number of slabs or a solid cell above the top, and then changes nothing. `load` stores what your
  function says. That's proved for one whose answer depends only on the cell.
- Loading or unloading a chunk leaves the other chunks' cells alone, and an unloaded chunk's cells
  are outside the world. No question changes a cell.
- `set_solid` sets the cell that you name and no other, and fails exactly when it isn't loaded. It
  then changes nothing.
- `can_stand` is true exactly where the whole body has room and a block is under it, and
  `spots_in_column` lists exactly those spots, lowest first.
- `first_fault` passes a route exactly when every spot and step follows the rules. Otherwise it names
  the first spot that doesn't, with the right reason. So a block anywhere in the body's way is
  flagged, including the headroom for a jump and both sides of a diagonal step. That covers a
  creature that has been routed or prepared, a route that the world remembers, and edits that haven't
  been rebuilt yet.
- `cut_corners` leaves out exactly the spots that "Cutting corners" says, and none if the route has a
  fault. A cut route starts and ends where the original does, and has only its spots, in their order.
  It passes `first_fault` exactly when the original does, and cutting it again changes nothing.
- `route` says that the creature can't stand at the start, or else at the goal, exactly when that's
  so.
- `touches` is true exactly when the creature can stand at the spot, and the target is loaded and
  within reach of an arm. From inside a sealed room, it touches nothing past the blocks that line it.
- `approach` says that it arrives exactly when its route ends where it touches a target. It names the
  first target that's touched from there, or else the first with the smallest gap from there.
- `approach` fails exactly when the creature can't stand at the start, or else there's no target, and
  says which.

All of that is about the cells as they are now, so it's never out of date, even after a rebuild on
several cores.

The searches aren't proved. So it's only tested that `:unreachable` means there's no way, that
`:falls_short` means the creature couldn't have arrived, that an approach ends in the best place,
and that a creature that keeps asking gets there. Nothing is proved about how long a call takes.

### Checked on every call
`route` checks each step that it fills in, including those of a short cut, and would panic rather
than return a bad one. Those checks are proved, so a route that's returned goes from the start to
the goal, follows the rules and has no diagonal step. `approach` checks its steps in the same way,
and that its route begins at the start and keeps to the limit. That the searches never trip those
checks is only tested.

Indexes and sums that aren't proved safe are checked at run time too. No call is proved not to panic.

### Only tested
- `route` finds a route whenever there is one, `can_reach` agrees with it, and `steps_from` lists
  just the steps along x and z that the rules allow. So it's only tested that those answers are never
  out of date. They're compared with a model that acts out each step cell by cell, in random worlds
  that are dug, filled, loaded and unloaded between questions. Those are small caves, towers of
  shelves (for `steps_from`) and tunnels through dozens of chunks (for the other two), with widths up
  to 18 in the tunnels.
- A goal within 64 steps gets a shortest route. Lengths are compared with that model's in the same
  caves, towers and tunnels, and in villages of fences, low walls and beams, where goals at 63 and 64
  steps are picked on purpose. The benchmark checks 200,000 more against a breadth-first search.
- `approach` arrives if it can, and otherwise ends at the smallest gap. It takes the fewest steps if
  such an end is within 64, and stops at the first on its way. It's compared with the model, which
  tries every spot, in caves, towers, villages and tunnels, with up to 12 targets and creatures up
  to 17 wide. The caves and tunnels change between questions, and each answer has to be that of a
  fresh world.
- A creature that keeps asking never comes back to a spot where it has asked. From each start, the
  tests try every way to take some steps and ask again. They do that for routes and approaches, in
  villages, tunnels, fields of walls and the landscape, with up to 40 targets and widths up to 20.
- Long routes in the landscape average within 5% of the shortest.
- Neither the height nor the slope of its targets makes an approach far slower, and no edit makes
  checking or cutting a long patrol far slower. Scripts time those on inputs that are drawn at
  random.
- `route` chooses the same route as a plain version that keeps nothing between questions, if it fits
  on the board. One that takes several stretches is compared with the model, on a small board.
- The moves, groups and links that are kept after edits are those of a fresh build. A rebuild on
  several cores gives the same ones as rebuilding after each change, with tens to thousands of chunks
  of a prepared world changed at once.
- Digging, loading and unloading rebuild just the chunks from which a body could cover the change,
  for creatures of any width.

The scripts in test/ run the landscape above, the game, whose answers are pinned by a digest on one
core and on four, and the largest sizes. Another makes thousands of changes to a prepared landscape
of 56 by 56 chunks, and compares its answers with a fresh world's and a breadth-first search's. One
more judges 7,200 approaches in a landscape of 20 by 20 chunks, by trying every spot that can be
reached, and another cuts and checks 4,000 long routes. The largest sizes include a million targets
and a million corners.
