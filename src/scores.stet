// Scores the spots of one room as ends for an approach. A spot's score is 0 if it touches a target,
// and otherwise its smallest gap to one, which is at least 1.
import masks { bitmask_x16, clear_first_set_bit, first_set_bit }
import ./arm { ArmReach, Surroundings }
import ./geometry { Cell, chunk_side, gap_between }
import ./movement { Creature }
import ./room { Room }
import ./targets { Region, Target, Targets }
import ./terrain { Terrain }

// The scores of a tier's spots.
pub type Scores = [Int; chunk_side]

// Stands for any score that was too high to matter.
pub const poor = Int.max_value()

// Going through each target that could matter is quickest for up to about this many. A wide gap can
// take in any number, and then each spot looks up its closest instead.
pub const few_targets = 400

// Fills a list with the scores of each tier of a room, whose chunk's low corner is given. A score
// that's over `most` may come out too high.
pub inline fn score_room(
  edit tiers: List<Scores>,
  terrain: Terrain,
  creature: Creature,
  room: Room,
  corner: Cell,
  targets: Targets,
  most: Int,
) {
  room.prefetch_all()
  tiers.clear()
  tiers.grow_by(room.tier_count(), [poor; chunk_side])
  region = covered_by(room, creature, corner, 0, room.tier_count(), lines: chunk_side)
  is_crowded = most > targets.reach and not targets.has_few_within(region, most, few_targets)

  // Only a target's own arm shows which spots touch it, so those within reach are gone through even
  // in a crowd.
  widest = if is_crowded { targets.reach } else { max(most, targets.reach) }
  targets.each_within(region, widest, target => {
    score_by_target(edit tiers, terrain, creature, room, corner, target, targets.reach, widest)
  })

  if is_crowded {
    score_by_closest(edit tiers, creature, room, corner, targets, most)
  }
}

// The cells that a body could cover from the tiers first..end, which are in some lines from a
// corner's on. With no tiers, the box is inside out, and there's nothing to score.
simd fn covered_by(
  room: Room,
  creature: Creature,
  corner: Cell,
  first: Int,
  end: Int,
  lines: Int,
) -> Region {
  var low = u16.max_value(), high = u16(0)
  for tier in first..end {
    spans = room.spans(tier)
    for x in 0..chunk_side {
      low = min(low, if spans.tops[x] == 0 { u16.max_value() } else { spans.floors[x] })
      high = max(high, if spans.tops[x] == 0 { 0 } else { spans.floors[x] })
    }
  }

  Region.covered(
    creature,
    Cell { ..corner, y: low },
    Cell(corner.x + chunk_side - 1, high, corner.z + lines - 1),
  )
}

// Lowers the scores of a room's spots by one target. It may leave those whose gap is over `widest`.
simd fn score_by_target(
  edit tiers: [Scores],
  terrain: Terrain,
  creature: Creature,
  room: Room,
  corner: Cell,
  target: Target,
  reach: ArmReach,
  widest: Int,
) {
  Cell { x: target_x, y: target_y, z: target_z } = target.cell
  across = creature.width - 1
  var along_x = [0; chunk_side], surroundings: Surroundings? = none
  for x in 0..chunk_side {
    along_x[x] = gap_between(corner.x + x, corner.x + x + across, target_x, target_x)
  }

  // This saves following an arm from each of many blocks that are deep in the rock.
  longest = if is_buried(terrain, target.cell) { 0 } else { reach }
  least_x = gap_between(corner.x, corner.x + chunk_side - 1 + across, target_x, target_x)
  for z in 0..chunk_side {
    rest = target.extra + gap_between(corner.z + z, corner.z + z + across, target_z, target_z)
    if least_x + rest > widest { continue }
    for tier in room.starts[z]..room.starts[z + 1] {
      spans = room.spans(tier)
      edit scores = tiers[tier]
      var gaps = [0; chunk_side]
      for x in 0..chunk_side {
        floor = Int(spans.floors[x])
        along_y = gap_between(floor, floor + creature.height - 1, target_y, target_y)
        gaps[x] = if spans.tops[x] == 0 { poor } else { along_x[x] + along_y + rest }
        scores[x] = min(scores[x], gaps[x])
      }

      var close = u64(bitmask_x16(x => (gaps[x] <= longest) & (scores[x] != 0)))
      while close != 0 {
        x = first_set_bit(close)
        close = clear_first_set_bit(close)
        if surroundings is none { surroundings = Surroundings.of(terrain, target.cell, reach) }
        spot = Cell(corner.x + x, spans.floors[x], corner.z + z)
        if surroundings is some(cells) and cells.meet(creature, spot) { scores[x] = 0 }
      }
    }
  }
}

// Whether no open cell shares a face with this one.
fn is_buried(terrain: Terrain, cell: Cell) -> Bool {
  faces = [(0, 1, 0), (0, -1, 0), (1, 0, 0), (-1, 0, 0), (0, 0, 1), (0, 0, -1)]
  faces.all(
    ((dx, dy, dz)) => terrain.is_solid(Cell(cell.x + dx, cell.y + dy, cell.z + dz)) != false
  )
}

// Scores the spots of a room that have no target within reach, if their gap is at most `most`.
fn score_by_closest(
  edit tiers: [Scores],
  creature: Creature,
  room: Room,
  corner: Cell,
  targets: Targets,
  most: Int,
) {
  for z in 0..chunk_side {
    first = Cell { ..corner, z: corner.z + z }
    for tier in room.starts[z]..room.starts[z + 1] {
      line = covered_by(room, creature, first, tier, tier + 1, lines: 1)
      if targets.closest(line, under: most + 1) is none { continue }
      spans = room.spans(tier)
      for x, edit score in tiers[tier] {
        if spans.tops[x] == 0 or score <= targets.reach { continue }
        spot = Cell(first.x + x, spans.floors[x], first.z)
        body = Region.covered(creature, spot, spot)
        if targets.closest(body, under: most + 1) is some(closest) { score = closest.gap }
      }
    }
  }
}
