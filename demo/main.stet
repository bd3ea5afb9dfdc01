// A miner drops into a cave that only a rat can jump out of, digs a step, and then finds the way
// home blocked. The hillside is drawn from the side.
import walkers { Cell, Creature, World }

const hillside = """
  ................................................
  ..........................########..............
  ......................###############...........
  .....####...........####################........
  ############..........#####################.....
  ###############............######......#########
  ###############..........................#######
  ####################......................######
  #######################....####...........######
  ################################################
  """

const miner = Creature { width: 1, height: 2, max_jump: 1, max_drop: 3 }
const rat = Creature { width: 1, height: 1, max_jump: 2, max_drop: 4 }

fn main() {
  // The picture is the slice at z = 0, and there's rock behind it.
  rows = hillside.lines().reversed()
  var world = World(rows.size)
  for chunk_x in 0..3 {
    world.load(chunk_x, 0, cell => cell.z > 0 or rows[cell.y][cell.x] == '#')
  }

  home = Cell(1, 6, 0)
  cave = Cell(39, 1, 0)
  _ = show_route(edit world, "The miner goes down to the cave", miner, home, cave)
  _ = show_route(edit world, "The miner turns for home", miner, cave, home)
  _ = show_route(edit world, "The rat jumps out", rat, cave, home)

  world.set_solid(Cell(14, 4, 0), false)
  route = show_route(edit world, "The miner digs a step in the ledge", miner, cave, home)

  world.set_solid(Cell(28, 3, 0), true)
  if world.first_fault(miner, route) is some(fault) {
    Console.print("The roof sags, and the miner's step {fault.index} is {fault.reason.name}.")
  }
}

fn show_route(
  edit world: World,
  title: Str,
  creature: Creature,
  from: Cell,
  to: Cell,
) -> List<Cell> {
  route = world.route(creature, from, to) catch problem {
    Console.print("{title}, but {problem}.\n")
    return []
  }

  Console.print("{title}, in {route.size - 1} steps:")
  for y in reverse 0..hillside.lines().size {
    var line = ""
    for x in 0..48 {
      cell = Cell(x, y, 0)
      line.push(
        if route.has(cell) { 'o' } else if world.is_solid(cell) == true { '#' } else { ' ' }
      )
    }

    if not line.is_blank() { Console.print(line.trim_end()) }
  }

  Console.print("")
  route
}
