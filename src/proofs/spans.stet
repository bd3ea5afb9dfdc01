// Why the runs of a line's marks are its spots. Levels here are the world's, where the first band
// is numbered `first`.
part of spans

// The spots of a true line are just where the rules let the creature stand.
pub proof fn line_has_standing_room(
  terrain: Terrain,
  creature: Creature,
  spot: Cell,
  line: [Spans],
) {
  spec key = chunk_of(spot.x, spot.z)
  spec x = spot.x & 15

  require key.is_in_range(), is_true_line(terrain, creature, key, spot.z & 15, line)

  claim is_in_order(line, x)
  claim every spans in line { spans.tops[x] == 0 or 0 < spans.floors[x] <= spans.tops[x] }
  claim can_stand(terrain, creature, spot)
    == any spans in line { spans.floors[x] == spot.y and spans.tops[x] != 0 }
  claim every spans in line {
    if spans.floors[x] == spot.y and spans.tops[x] != 0 {
      is_clear(terrain, creature, spot, spans.tops[x])
    }
  }

  spot_is_standing(terrain, creature, spot)
  prove every spans in line {
    if spans.floors[x] == spot.y and spans.tops[x] != 0 {
      is_clear(terrain, creature, spot, spans.tops[x])
    }
  } by {
    span_is_clear(terrain, creature, spot, spans.tops[x])
  }
}

proof fn spot_is_standing(terrain: Terrain, creature: Creature, spot: Cell) {
  spec key = chunk_of(spot.x, spot.z)

  require key.is_in_range()

  claim can_stand(terrain, creature, spot)
    == is_spot(terrain, creature, key, spot.x & 15, spot.y, spot.z & 15)
  claim if can_stand(terrain, creature, spot) { spot.y < terrain.height }

  if 0 < spot.y < terrain.height and is_clear(terrain, creature, spot, spot.y) {
    prove every cell: Cell {
      if is_under(creature, spot, cell) { terrain.is_solid(cell) is not none }
    } by {
      prove terrain.is_solid(Cell { ..cell, y: spot.y }) == false
    }
  }
}

proof fn span_is_clear(terrain: Terrain, creature: Creature, spot: Cell, top: Int) {
  spec key = chunk_of(spot.x, spot.z)

  require is_span(terrain, creature, key, spot.x & 15, spot.z & 15, spot.y, top)

  claim is_clear(terrain, creature, spot, top)

  prove every cell: Cell {
    if is_swept(creature, spot, top, cell) { terrain.is_solid(cell) == false }
  } by {
    prove fits(terrain, creature, key, spot.x & 15, min(cell.y, top), spot.z & 15)
  }
}

spec fn is_shut(blocked: [Lanes], first: Int, x: Lane, y: Int) -> Bool {
  opaque

  is_marked(blocked, x, y - band_levels * first)
}

spec fn is_change(blocked: [Lanes], first: Int, x: Lane, y: Int) -> Bool {
  opaque

  is_shut(blocked, first, x, y) != is_shut(blocked, first, x, y - 1)
}

spec fn is_steady(blocked: [Lanes], first: Int, x: Lane, low: Int, high: Int) -> Bool {
  every y in low..high { not is_change(blocked, first, x, y) }
}

// The level over the first `count` changes.
spec fn after(changes: [Lanes], x: Lane, count: Int) -> Int {
  if 0 < count <= changes.size { changes[count - 1][x] + 1 } else { 0 }
}

spec fn are_changes(blocked: [Lanes], first: Int, changes: [Lanes], x: Lane, count: Int) -> Bool {
  opaque

  0 <= count <= changes.size and every at in 0..count {
    low = after(changes, x, at)
    low <= changes[at][x]
      and is_steady(blocked, first, x, low, changes[at][x])
      and is_change(blocked, first, x, changes[at][x])
  }
}

// The first `count` changes are listed. `left` has the others in the first `bands` bands, which are
// all in the last of those.
spec fn is_partway(
  blocked: [Lanes],
  first: Int,
  changes: [Lanes],
  x: Lane,
  count: Int,
  bands: Int,
  left: u16,
) -> Bool {
  opaque

  low = after(changes, x, count)
  base = band_levels * (first + bands - 1)
  are_changes(blocked, first, changes, x, count)
    and low <= base + band_levels
    and is_steady(blocked, first, x, low, base)
    and every y in base..base + band_levels {
      has_bit(left, y - base) == (low <= y and is_change(blocked, first, x, y))
    }
}

proof fn begin_band(
  blocked: [Lanes],
  first: Size,
  changes: [Lanes],
  x: Lane,
  count: Int,
  index: Size,
  changed: u16,
) {
  require index < blocked.size, is_partway(blocked, first, changes, x, count, index, 0)
  require changed
    == changed_levels(blocked[index][x], if index == 0 { 0xffff } else { blocked[index - 1][x] })
  claim is_partway(blocked, first, changes, x, count, index + 1, changed)

  base = band_levels * (first + index)
  prove every y in base..base + band_levels {
    has_bit(changed, y - base) == is_change(blocked, first, x, y)
  }
}

proof fn take_change(
  blocked: [Lanes],
  first: Size,
  before: [Lanes],
  changes: [Lanes],
  x: Lane,
  count: Int,
  index: Size,
  left: u16,
) {
  require first + index < 4096, is_partway(blocked, first, before, x, count, index + 1, left)
  require 0 <= count < changes.size,
    count <= before.size,
    every at in 0..count { changes[at][x] == before[at][x] }
  require left == 0 or changes[count][x] == band_levels * (first + index) + left.trailing_zeros()
  claim is_partway(
    blocked,
    first,
    changes,
    x,
    count + Int(left != 0),
    index + 1,
    left & (left -% 1),
  )

  if left != 0 { prove are_changes(blocked, first, changes, x, count + 1) }
}

spec fn are_pairs(line: [Spans], changes: [Lanes], x: Lane, count: Int) -> Bool {
  2 * line.size <= changes.size and every rank, spans in line {
    if 2 * rank < count {
      spans.floors[x] == changes[2 * rank][x] and spans.tops[x] == changes[2 * rank + 1][x] -% 1
    } else {
      spans.floors[x] == 1 and spans.tops[x] == 0
    }
  }
}

// Whether a line has the runs of unmarked levels. That takes a mark at the bottom and the top.
pub spec fn are_runs(blocked: [Lanes], first: Int, line: [Spans]) -> Bool {
  opaque

  every x in 0..chunk_side { are_runs_of(blocked, first, line, x) }
}

spec fn are_runs_of(blocked: [Lanes], first: Int, line: [Spans], x: Lane) -> Bool {
  opaque

  end = band_levels * (first + blocked.size)
  has_only_runs = every spans in line {
    spans.floors[x] == 1 and spans.tops[x] == 0
      or is_run(blocked, first, x, spans.floors[x], spans.tops[x])
  }

  has_all_runs = every y in 0..end {
    if is_change(blocked, first, x, y) and not is_shut(blocked, first, x, y) {
      any spans in line { spans.floors[x] == y and spans.tops[x] != 0 }
    }
  }

  if is_shut(blocked, first, x, 0) and is_shut(blocked, first, x, end - 1) {
    has_only_runs and has_all_runs and is_in_order(line, x)
  } else {
    true
  }
}

spec fn is_run(blocked: [Lanes], first: Int, x: Lane, floor: Int, top: Int) -> Bool {
  0 < floor <= top
    and is_shut(blocked, first, x, floor - 1)
    and (every y in floor..top + 1 { not is_shut(blocked, first, x, y) })
    and is_shut(blocked, first, x, top + 1)
}

proof fn steady_is_same(blocked: [Lanes], first: Int, x: Lane, low: Int, high: Int) {
  require is_steady(blocked, first, x, low, high)
  decreases high - low
  claim every y in low..high {
    is_shut(blocked, first, x, y) == is_shut(blocked, first, x, low - 1)
  }

  if low < high { steady_is_same(blocked, first, x, low, high - 1) }
}

proof fn changes_alternate(
  blocked: [Lanes],
  first: Size,
  changes: [Lanes],
  x: Lane,
  count: Int,
  at: Int,
) {
  require are_changes(blocked, first, changes, x, count), 0 <= at <= count <= changes.size
  decreases at
  claim is_shut(blocked, first, x, after(changes, x, at) - 1) == (at % 2 == 0)
  claim every lower in 0..at { changes[lower][x] < after(changes, x, at) }
  claim every y in 0..after(changes, x, at) {
    if is_change(blocked, first, x, y) {
      any lower in 0..at { changes[lower][x] == y }
    }
  }

  if at > 0 {
    changes_alternate(blocked, first, changes, x, count, at - 1)
    steady_is_same(blocked, first, x, after(changes, x, at - 1), changes[at - 1][x])
  }
}

proof fn pair_is_run(
  blocked: [Lanes],
  first: Size,
  changes: [Lanes],
  x: Lane,
  count: Int,
  rank: Int,
) {
  require are_changes(blocked, first, changes, x, count),
    0 <= rank,
    2 * rank + 1 < count <= changes.size
  require is_shut(blocked, first, x, 0)
  claim is_run(blocked, first, x, changes[2 * rank][x], changes[2 * rank + 1][x] - 1)
  claim every lower in 0..2 * rank { changes[lower][x] < changes[2 * rank][x] }

  changes_alternate(blocked, first, changes, x, count, 2 * rank + 1)
}

proof fn pairs_are_runs(
  blocked: [Lanes],
  first: Size,
  line: [Spans],
  changes: [Lanes],
  x: Lane,
  count: Int,
) {
  require is_partway(blocked, first, changes, x, count, blocked.size, 0)
  require are_pairs(line, changes, x, count), count <= 2 * line.size
  claim are_runs_of(blocked, first, line, x)

  end = band_levels * (first + blocked.size)
  if is_shut(blocked, first, x, 0) and is_shut(blocked, first, x, end - 1) {
    changes_alternate(blocked, first, changes, x, count, count)
    steady_is_same(blocked, first, x, after(changes, x, count), end)
    prove every rank in 0..count / 2 {
      is_run(blocked, first, x, line[rank].floors[x], line[rank].tops[x])
        and line[rank].tops[x] == changes[2 * rank + 1][x] - 1
    } by {
      pair_is_run(blocked, first, changes, x, count, rank)
    }

    prove every upper in 0..count / 2 {
      every lower in 0..upper { 0 < line[lower].tops[x] < line[upper].floors[x] }
    }

    prove every at in 0..count {
      is_shut(blocked, first, x, changes[at][x])
        or line[at / 2].floors[x] == changes[at][x] and line[at / 2].tops[x] != 0
    }
  }
}

// The runs of a line's marks are its spots.
pub proof fn runs_are_spots(
  terrain: Terrain,
  creature: Creature,
  key: ChunkKey,
  z: Lane,
  blocked: [Lanes],
  first: Size,
  line: [Spans],
) {
  require are_marks(terrain, creature, key, z, blocked, first), are_runs(blocked, first, line)
  claim is_true_line(terrain, creature, key, z, line)

  prove every x in 0..chunk_side { is_true_column(terrain, creature, key, x, z, line) } by {
    runs_are_column(terrain, creature, key, x, z, blocked, first, line)
  }
}

proof fn runs_are_column(
  terrain: Terrain,
  creature: Creature,
  key: ChunkKey,
  x: Lane,
  z: Lane,
  blocked: [Lanes],
  first: Size,
  line: [Spans],
) {
  require are_marks(terrain, creature, key, z, blocked, first), are_runs_of(blocked, first, line, x)
  claim is_true_column(terrain, creature, key, x, z, line)

  prove every y in 0..1 << 17 {
    is_shut(blocked, first, x, y) != is_held(terrain, creature, key, x, y, z)
  }

  prove every spans in line {
    if is_run(blocked, first, x, spans.floors[x], spans.tops[x]) {
      is_span(terrain, creature, key, x, z, spans.floors[x], spans.tops[x])
    }
  } by {
    prove every y in Int(spans.floors[x])..spans.tops[x] + 1 {
      not is_shut(blocked, first, x, y) and is_held(terrain, creature, key, x, y, z)
    }
  }
}
