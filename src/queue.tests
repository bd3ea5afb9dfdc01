type Entry { priority: Int, item: u32 }

fn is_sooner(a: Entry, b: Entry) -> Bool { a.priority < b.priority }

test "items come out as they do from the standard heap, even on ties" (steps: List<u8>) {
  var queue = Queue.new(), heap = Heap<Entry>()
  for index, step in steps + List.filled(steps.size, u8(0)) {
    if step % 3 > 0 {
      queue.push(step % 4, u32(index))
      heap.push(Entry { priority: step % 4, item: u32(index) }, is_sooner)
    } else {
      expect queue.peek() == heap.pop(is_sooner)?.item
      if queue.size > 0 { queue.remove_first() }
    }
  }
}
