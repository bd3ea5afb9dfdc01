// Finds the groups that lead to a goal, by following links backward from it.
//
// A goal that can't be reached is usually somewhere small, such as a sealed cave or a treetop. A
// forward search would have to visit the whole world to learn that, but this runs out of groups at
// once. The two take turns, so a refusal costs about as much as the smaller of them.
import ./layer { GroupId, Layer }
import ./marks { Marks }

// The first `expanded` of the groups that it has found have had their entrances followed.
pub type Catchment {
  marks: Marks = Marks.new(),
  found: List<GroupId> = [],
  expanded: Size = 0,
  has_met_start: Bool = false,
}

pub fn Catchment.new() -> Catchment { Catchment {} }

pub fn Catchment.reset(edit self, layer: Layer, goal: GroupId) {
  @marks.reset(layer.areas.size)
  @found.clear()
  @expanded = 0
  @has_met_start = false
  @add(layer, goal)
}

// Looks behind one more group, and returns true once it's certain that there's no route. `reached`
// marks the start, and any groups that it's known to lead to.
pub fn Catchment.rules_out(edit self, layer: Layer, reached: Marks) -> Bool {
  if @has_met_start { return false }
  id = @found.get(@expanded) else return true
  @expanded += 1
  @has_met_start = reached.get(id.area, id.group) != 0

  area = layer.areas.value_at(id.area)
  for link in area.links.of(id.group, :entrance) { @add(layer, area.follow(link)) }
  false
}

inline fn Catchment.add(edit self, layer: Layer, id: GroupId) {
  if @marks.get(id.area, id.group) != 0 { return }
  @marks.set(id.area, layer.areas.value_at(id.area).groups.count, id.group, 1)
  @found.push(id)
}
