// Sorts a chunk's spots into groups. Two spots are in the same group exactly when a creature can
// get from each to the other without leaving the chunk.
//
// A search breaks ties by the groups' numbers, so those mustn't depend on how they were worked out.
// Patches are numbered by their first spots, and a depth-first search of the ledges in the order of
// their keys numbers the groups. So a ledge always leads to a lower number, which pacing.stet and
// catchment.stet rely on.
import graph { Graph }
import masks { bitmask_x16 }
import ./geometry { chunk_side }
import ./lanes { Lane, Lanes, lanes, zeros }
import ./links { Exit, Places, add_step, every_place, inside, merge, place_bit, sides_touching }
import ./movement { Creature }
import ./patches { Ledge, Patches }
import ./room { Room }
import ./words { few_groups, group_bits, group_in, spare_of, with_spare }

// The exits are those from one group to another. With a few groups, each spot's is in its word.
// With more, `numbers` has those of each tier's spots.
pub type Groups {
  pub readonly count: Size = 0,
  pub readonly exits: List<Exit> = [],
  numbers: List<[u32; chunk_side]> = [],
}

pub fn Groups.empty() -> Groups { Groups {} }

pub inline fn Groups.of(self, room: Room, tier: Int, x: Lane) -> u32 {
  if @count <= few_groups { u32(group_in(room.words[tier][x])) } else { @numbers[tier][x] }
}

// Returns all ones in the lanes of a tier's spots that are in a group, and 0 in the others. A lane
// with no spot may have either.
pub inline fn Groups.members(self, room: Room, tier: Int, group: u32) -> Lanes {
  if @count > few_groups {
    return lanes(x => if @numbers[tier][x] == group { 0xffff } else { 0 })
  }

  bits = group_bits(group)
  lanes(x => if spare_of(room.words[tier][x]) == bits { 0xffff } else { 0 })
}

// Its lists are kept from chunk to chunk. `labels` has each run's patch, and later its group.
pub type Grouper {
  patches: Patches = Patches.new(),
  labels: List<u32> = [],
  firsts: List<u64> = [],
  renamed: List<u32> = [],
  ledges: List<Ledge> = [],
  exits: List<Exit> = [],
  bits: List<Lanes> = [],
}

pub fn Grouper.new() -> Grouper { Grouper {} }

// Nearly all steps go both ways, so the search for cycles, such as a drop with stairs back up, has
// only a few patches to look at. It returns the places whose links could have changed.
pub fn Grouper.regroup(
  edit self,
  edit groups: Groups,
  edit room: Room,
  creature: Creature,
) -> Places {
  claim identical(room.spots(), (old room).spots())

  @patches.find(room, creature)
  var count = @label_patches()
  @ledges.clear()
  for ledge in @patches.ledges {
    if @labels[ledge.from] != @labels[ledge.to] { @ledges.push(ledge) }
  }

  @exits.clear()
  if not @ledges.is_empty() { count = @merge_cycles(count) }

  var changed = if count == groups.count { 0 } else { every_place }
  groups.count = count
  if @exits != groups.exits {
    groups.exits = copy @exits
    changed |= place_bit(inside)
  }

  if count <= few_groups {
    groups.numbers = []
    return changed | @mark_spots(edit room)
  }

  groups.numbers = @list_spots(edit room)
  every_place
}

// Returns how many patches there are.
fn Grouper.label_patches(edit self) -> Size {
  // Each of these has a patch's lowest key, over the number that it was found as.
  @firsts.clear()
  @labels.clear()
  for index, run in @patches.runs {
    parent = @patches.parents[index]
    if parent == index { @firsts.push(u64.max_value()) }
    patch = if parent == index { u32(@firsts.size - 1) } else { @labels[parent] }
    @labels.push(patch)
    @firsts[patch] = min(@firsts[patch], u64(run.key) << 32 | u64(patch))
  }

  @firsts.sort()
  @renamed.grow_to(@firsts.size, 0)
  for number, first in @firsts { @renamed[u32.wrap(first)] = u32(number) }
  for edit label in @labels { label = @renamed[label] }
  @firsts.size
}

// Labels the runs by group, finds the exits, and returns how many groups there are.
fn Grouper.merge_cycles(edit self, patch_count: Size) -> Size {
  @ledges.sort_with((a, b) => a.key < b.key)
  edges = @ledges.map(ledge => (Int(@labels[ledge.from]), Int(@labels[ledge.to])))
  drops = Graph.from_edges(patch_count, edges) else panic("a chunk has fewer than 2^30 steps")
  components = drops.strongly_connected_components()
  for edit label in @labels { label = components.labels[label] }
  for ledge in @ledges {
    from = @labels[ledge.from]
    to = @labels[ledge.to]
    if from != to { add_step(edit @exits, from, inside, to, ledge.to_column) }
  }

  merge(edit @exits)
  components.count
}

const lane_numbers = lanes(x => u16(x))

// Returns the sides along which a spot's group has changed.
simd fn Grouper.mark_spots(edit self, edit room: Room) -> Places {
  claim identical(room.spots(), (old room).spots())

  @bits.clear()
  @bits.grow_by(room.tier_count(), zeros)
  for index, run in @patches.runs {
    bits = group_bits(@labels[index])
    others = @bits[run.tier]
    @bits[run.tier] = lanes(x => {
      if (u16(run.first) <= lane_numbers[x]) & (lane_numbers[x] <= u16(run.last)) {
        bits
      } else {
        others[x]
      }
    })
  }

  var sides: Places = 0
  for z in 0..chunk_side {
    for tier in room.starts[z]..room.starts[z + 1] {
      before = room.words[tier]
      words = lanes(x => with_spare(before[x], @bits[tier][x]))
      room.set_words(tier, words)
      sides |= sides_touching(bitmask_x16(x => words[x] != before[x]), z)
    }
  }

  sides
}

fn Grouper.list_spots(self, edit room: Room) -> List<[u32; chunk_side]> {
  claim identical(room.spots(), (old room).spots())

  for tier in 0..room.tier_count() {
    room.set_words(tier, lanes(x => with_spare(room.words[tier][x], 0)))
  }

  var numbers = List.filled(room.tier_count(), [u32(0); chunk_side])
  for index, run in @patches.runs {
    numbers[run.tier][run.first..run.last + 1].fill(@labels[index])
  }

  numbers
}
