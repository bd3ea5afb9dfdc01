import /support/plots { Plot }
import ./fixtures { flat_terrain }

fn strip() -> Terrain { flat_terrain(Plot(4, 1), height: 8) }

fn line(size: Int, z: Int = 0) -> List<Cell> { List.filled_by(size, x => Cell(x, 1, z)) }

fn doubts(traces: Traces, route: [Cell]) -> List<(Size, Size)> {
  traces.doubts(route).map(part => (part.start, part.end))
}

fn fresh_traces() -> Traces {
  var traces = Traces.new()
  for position in 0..4 { traces.spoil(position) }
  traces
}

test "only the parts of a route in chunks that have changed are in doubt" {
  var traces = fresh_traces()
  route = line(60)
  traces.record(strip(), route, 0)
  expect doubts(traces, route) == [] and doubts(traces, route[20..]) == []

  traces.spoil(1)
  traces.spoil(3)
  expect doubts(traces, route) == [(15, 33), (47, 60)]
  expect doubts(traces, route[31..]) == [(0, 2), (16, 29)]
  expect doubts(traces, route[32..]) == [(15, 28)]
}

test "all of a route is in doubt if it isn't the end of a traced one" {
  var traces = fresh_traces(), route = line(60)
  traces.record(strip(), route[1..], 0)
  expect doubts(traces, route) == [(0, 60)] and doubts(traces, route[1..50]) == [(0, 49)]

  edit cell = route[each(1, 30, 58)]
  cell = each(
    Cell { ..cell, x: cell.x + 1 },
    Cell { ..cell, y: 257 },
    Cell { ..cell, z: Int.min_value() },
  )
  expect doubts(traces, route[1..]) == [(0, 59)]
}

test "a route with a very long jump or drop isn't traced" {
  var traces = fresh_traces()
  (rise, is_traced) = each((-33, false), (-32, true), (31, true), (32, false))
  route = line(30).map(cell => Cell { ..cell, y: if cell.x < 9 { 50 } else { 50 + rise } })
  traces.record(strip(), route, 0)
  expect doubts(traces, route).is_empty() == is_traced
}

test "old traces make way for new ones, even if they have the same goal" {
  var traces = fresh_traces()
  terrain = strip()
  for round in 0..300 {
    traces.record(terrain, line(30 + round % 30, z: round / 30), 0)
    traces.record(terrain, line(64), 0)
    expect doubts(traces, line(64)) == []
  }

  expect traces.bytes <= bytes_per_chunk * least_chunks and traces.by_goal.size < 50
  expect doubts(traces, line(30)) == [(0, 30)] and doubts(traces, line(59, z: 9)) == []
}
