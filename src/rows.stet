// Many short lists in one allocation, so that a segment is a few large blocks of memory.

// Row i is items[bounds[i]..bounds[i + 1]].
pub data Rows<T: Plain> { items: List<T> = [], bounds: List<Int> = [0] }

pub fn Rows.row(self, at: Int) -> [T] { @items[@bounds[at]..@bounds[at + 1]] }

pub fn Rows.push(edit self, row: [T]) {
  @items.extend(row)
  @bounds.push(@items.size)
}
