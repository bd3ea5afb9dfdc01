// Shares a large rebuild among the cores.
part of layer

// With this many areas to work on, the work is shared among cores, in batches. Linking goes in
// waves, to limit the memory that its results take.
const least_shared = 128
const batch_size = 32
const wave_size = 2048

// This looks at every area, so it suits a layer in which a fair share of them are stale.
fn Layer.rebuild_together(edit self, terrain: Terrain) {
  claim @is_fresh()
  claim if are_true_areas(old @areas, terrain, @creature) {
    are_true_areas(@areas, terrain, @creature)
  }

  creature = @creature
  @areas.parallel_chunks(batch_size, (start, edit batch) => {
    rebuild_batch(edit batch, start, terrain, creature)
  })
}

fn rebuild_batch(edit batch: [Area], start: Size, terrain: Terrain, creature: Creature) {
  claim are_rebuilt(batch, old batch, start, terrain, creature)

  var workshop = Workshop {}
  for index in 0..batch.size {
    invariant every left in index..batch.size { identical(batch[left], (old batch)[left]) }

    if not batch[index].is_stale() { continue }
    batch[index].rebuild(terrain, terrain.chunks.key_at(start + index), creature, edit workshop)
  }
}

// Linking edits an area and reads those beside it, so it takes the two colors of a checkerboard in
// turn.
fn Layer.link_together(edit self, terrain: Terrain, positions: [u32]) {
  proved require are_distinct(positions)
  claim have_spots_of(@areas, old @areas)

  for color in 0..2 {
    chosen = positions.filter(position => {
      key = terrain.chunks.key_at(position)
      (key.x ^ key.z) & 1 == color
    })

    @link_apart(terrain, chosen)
  }
}

// An area that's been taken out to be linked, and the exits that it has found.
type Job { area: Area, exits: List<Exit> = [] }

// Links some areas at once, none of which is beside another.
fn Layer.link_apart(edit self, terrain: Terrain, chosen: [u32]) {
  proved require are_distinct(chosen)
  claim have_spots_of(@areas, old @areas)

  var jobs = List<Job>()
  jobs.reserve_exact(chosen.size)
  for done, position in chosen {
    invariant jobs.size == done and are_lent(jobs, chosen, 0, @areas, old @areas)

    jobs.push(Job { area: replace(edit @areas[position], Area {}) })
  }

  areas = @areas[..]
  creature = @creature
  jobs.parallel_chunks(batch_size, (start, edit batch) => {
    link_batch(edit batch, chosen[start..], areas, terrain, creature)
  })

  spec linked = jobs
  for index, job in take jobs {
    invariant are_lent(linked, chosen, index, @areas, old @areas)

    Job { area, exits } = take job
    @exits.extend(exits)
    @put_back(chosen[index], area)
  }
}

fn link_batch(
  edit batch: [Job],
  positions: [u32],
  areas: [Area],
  terrain: Terrain,
  creature: Creature,
) {
  claim every index, job in batch { job.area.has_spots_of((old batch)[index].area) }

  var exits = List<Exit>()
  for index in 0..batch.size {
    batch[index].area.link(areas, terrain.neighbors[positions[index]], creature, edit exits)
    merge(edit exits)
    batch[index].exits = copy exits
    exits.clear()
  }
}
