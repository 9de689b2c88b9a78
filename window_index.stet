// Finds the window that an offset into the cycle falls in, however many windows there are.
//
// It works as a page table does. Each node divides its span into 64 equal parts, and a part has a
// node of its own only if a window ends inside it. So a lookup reads at most eight entries.

pub const max_cycle = 1 << 48

pub type Offset = Int where 0 <= it < max_cycle

const node_bits = 6
const node_size = 1 << node_bits

// Each part of a node at level n spans 64^n ticks.
type Level = Int where 0 <= it < 8

// A node is named by the position of its first entry.
type Entry = window(u32) | node(u32)

pub type WindowIndex { entries: List<Entry>, root_level: Level }

// `ends` has the offset at which each window ends, in rising order.
pub fn WindowIndex.new(ends: [Int]) -> WindowIndex {
  require ends.size > 0, 0 < ends[ends.size - 1] <= max_cycle

  var root_level = 0
  while ends[ends.size - 1] > node_size << (root_level * node_bits) {
    decreases 8 - root_level

    root_level += 1
  }

  var entries = List<Entry>()
  _ = add_node(edit entries, ends, 0, root_level)
  WindowIndex { entries, root_level }
}

fn add_node(edit entries: List<Entry>, ends: [Int], start: Int, level: Level) -> u32 {
  decreases level

  node = entries.size
  entries.grow_by(node_size, :window(0))
  span = 1 << (level * node_bits)
  var window = ends.partition_point(end => end <= start)
  for part in 0..node_size {
    part_start = start + part * span
    while window < ends.size and ends[window] <= part_start { window += 1 }
    if window == ends.size { break }

    entry: Entry = if level == 0 or part_start + span <= ends[window] {
      :window(u32(window))
    } else {
      :node(add_node(edit entries, ends, part_start, level - 1))
    }

    entries[node + part] = entry
  }

  u32(node)
}

// Returns the number of the window that holds `offset`, which has to be inside the cycle.
pub fn WindowIndex.find(self, offset: Offset) -> Size {
  var node = 0
  for level in reverse 0..@root_level + 1 {
    match @entries[node + ((offset >> (level * node_bits)) & (node_size - 1))] {
      :window(window) => return window
      :node(child) => node = child
    }
  }

  panic("the lowest level has only windows")
}
