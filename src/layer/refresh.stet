// Rebuilds the stale areas, and links again whatever that has changed.
part of layer

// Rebuilds the stale areas, and returns how many there were.
pub fn Layer.refresh(edit self, terrain: Terrain) -> Size {
  claim @creature == old @creature
  claim if (old self).is_true_to(terrain) { @is_true_to(terrain) and @is_fresh() }

  if @stale.is_empty() and @unlinked.is_empty() { return 0 }
  stale = replace(edit @stale, Set()).keys()
  if stale.size < max(least_shared, @areas.size / 64) {
    for position in stale { @areas[position].room.prefetch_all() }
    for done, position in stale {
      invariant if (old self).is_true_to(terrain) {
        are_true_areas(@areas, terrain, @creature) and every other, area in @areas {
          if area.is_stale() {
            any left in done..stale.size { stale[left] == other }
          }
        }
      }

      @areas[position].rebuild(terrain, terrain.chunks.key_at(position), @creature, edit @workshop)
    }
  } else {
    @rebuild_together(terrain)
  }

  spec rebuilt = @areas
  prove if (old self).is_true_to(terrain) {
    are_true_areas(rebuilt, terrain, @creature) and @is_fresh()
  }

  for position in stale { @settle(terrain, position) }

  unlinked = replace(edit @unlinked, Set()).keys()
  if unlinked.size < least_shared {
    for position in unlinked {
      invariant have_spots_of(@areas, rebuilt)

      var area = replace(edit @areas[position], Area {})
      area.link(@areas, terrain.neighbors[position], @creature, edit @exits)
      @put_back(position, area)
    }
  } else {
    for wave in 0..unlinked.size.ceil_div(wave_size) {
      invariant have_spots_of(@areas, rebuilt)

      @link_together(terrain, unlinked[wave_size * wave..].first_items(wave_size))
    }
  }

  stale.size
}

// Returns an area that was taken out to be linked, and stores the exits that it found.
fn Layer.put_back(edit self, position: u32, take area: Area) {
  claim @areas.size == old @areas.size and position < @areas.size
  claim every other, stored in @areas {
    stored.has_spots_of(if other == position { area } else { (old @areas)[other] })
  }

  @network.relink(position, area.first_node, area.node_count, area.unlinked, edit @exits)
  area.unlinked = 0
  @areas[position] = area
}

// Gives a rebuilt area a node for each group, and unlinks both sides of each border that changed.
fn Layer.settle(edit self, terrain: Terrain, position: u32) {
  claim have_spots_of(@areas, old @areas)

  edit area = @areas[position]
  if area.node_count != area.groups.count {
    @network.release(area.first_node, area.node_count)
    area.first_node = @network.allocate(area.groups.count)
    area.node_count = u32(area.groups.count)
    area.changed = every_place
  }

  changed = area.changed
  if changed == 0 { return }
  @unlink(position, changed)
  for side in Side.all {
    other = terrain.neighbors[position][Int(side)]
    if other != nowhere and changed & place_bit(Int(side)) != 0 {
      @unlink(other, place_bit(Int(side.opposite())))
    }
  }
}

fn Layer.unlink(edit self, position: u32, places: Places) {
  claim have_spots_of(@areas, old @areas)

  if @areas[position].unlinked == 0 { @unlinked.add(position) }
  @areas[position].unlinked |= places
}
