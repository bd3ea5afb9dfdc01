// A binary heap of numbers by priority. The order in which it gives out equal priorities decides
// which of two equally good routes is taken, so it must stay as it is.

type Entry { priority: Int, item: u32 }

const first = Entry { priority: Int.min_value(), item: 0 }
const last = Entry { priority: Int.max_value(), item: 0 }

// The heap is entries[1..=size], where the children of n are 2n and 2n + 1. The entry before it and
// the one after it are sentinels, which spare the loops a test each.
pub type Queue { entries: List<Entry> = [first, last], size: Size = 0 }

pub fn Queue.new() -> Queue { Queue {} }

pub fn Queue.clear(edit self) { @size = 0 }

pub inline fn Queue.peek(self) -> u32? {
  if @size == 0 { none } else { @entries[1].item }
}

pub inline fn Queue.push(edit self, priority: Int, item: u32) {
  @size += 1
  if @size == @entries.size { @entries.push(last) }
  rise(edit @entries, @size, Entry { priority, item })
}

// Removes the item that peek returns. The gap goes all the way down, since the entry that fills it
// usually belongs near the bottom.
pub inline fn Queue.remove_first(edit self) {
  require @size > 0

  end = @size
  edit entries = @entries[..end + 1]
  moved = replace(edit entries[end], last)
  var gap = 1
  while 2 * gap < end {
    child = 2 * gap + Int(entries[2 * gap + 1].priority < entries[2 * gap].priority)
    entries[gap] = entries[child]
    gap = child
  }

  rise(edit entries, gap, moved)
  @size = end - 1
}

inline fn rise(edit entries: [Entry], from: Size, entry: Entry) {
  require from < entries.size

  var gap = from
  while entry.priority < entries[gap >> 1].priority {
    entries[gap] = entries[gap >> 1]
    gap >>= 1
  }

  entries[gap] = entry
}
