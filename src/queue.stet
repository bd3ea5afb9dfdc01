// A binary heap of numbers by priority. The order in which it gives out equal priorities decides
// which of two equally good routes is taken, so it must stay as it is.

// The heap is at the indexes 1..=size of both lists, where the children of n are 2n and 2n + 1. The
// priority at 0 is a sentinel, as is the one after the heap during a removal.
pub type Queue { priorities: List<Int> = [Int.min_value()], items: List<u32> = [0], size: Size = 0 }

pub fn Queue.new() -> Queue { Queue {} }

pub fn Queue.clear(edit self) { @size = 0 }

pub inline fn Queue.peek(self) -> u32? {
  if @size == 0 { none } else { @items[1] }
}

pub inline fn Queue.push(edit self, priority: Int, item: u32) {
  end = @size + 1
  @size = end
  if end >= @items.size {
    @priorities.push(0)
    @items.push(0)
  }

  rise(edit @priorities[..end + 1], edit @items[..end + 1], end, priority, item)
}

// Removes the item that peek returns. The gap goes all the way down, since the item that fills it
// usually belongs near the bottom.
pub inline fn Queue.remove_first(edit self) {
  require @size > 0

  end = @size
  edit priorities = @priorities[..end + 1]
  edit items = @items[..end + 1]
  priority = replace(edit priorities[end], Int.max_value())
  var gap = 1
  while 2 * gap < end {
    child = 2 * gap + Int(priorities[2 * gap + 1] < priorities[2 * gap])
    (priorities[gap], items[gap]) = (priorities[child], items[child])
    gap = child
  }

  item = items[end]
  rise(edit priorities, edit items, gap, priority, item)
  @size = end - 1
}

inline fn rise(edit priorities: [Int], edit items: [u32], from: Size, priority: Int, item: u32) {
  require from < priorities.size, items.size == priorities.size

  var gap = from
  while priority < priorities[gap >> 1] {
    (priorities[gap], items[gap]) = (priorities[gap >> 1], items[gap >> 1])
    gap >>= 1
  }

  (priorities[gap], items[gap]) = (priority, item)
}
