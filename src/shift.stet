// Moves a page's ink, to suit a printer that starts at the wrong place on the paper.
import ./cells { Cell }

pub const max_distance = 99
pub type Offset = Int where -max_distance <= it <= max_distance

// In columns and rows. A negative offset is to the left, or up.
pub data Shift { right: Offset = 0, down: Offset = 0 }

// An inked cell that would leave the page, by where it was, counting from 0.
pub data OffPage { x: Size, y: Size }

// All that lies beyond a page's rows is blank.
spec fn cell_at(ink: [List<Cell>], x: Int, y: Int) -> Cell {
  if 0 <= y < ink.size and 0 <= x < ink[y].size { ink[y][x] } else { :blank }
}

pub fn Shift.apply(self, edit ink: List<List<Cell>>) {
  // Every cell moves by the same amount. That includes those at the edges, so no ink is lost.
  claim if succeeds {
    every x: Int {
      every y: Int {
        cell_at(ink, x + @right, y + @down) == cell_at(old ink, x, y)
      }
    }
  }

  claim if succeeds { ink.size == max((old ink).size + @down, 0) }

  // It's refused exactly when there's ink that would cross the left edge or the top.
  claim fails == any y, row in old ink {
    any x, cell in row { cell is not :blank and (x + @right < 0 or y + @down < 0) }
  }

  claim if @right == 0 and @down == 0 { ink == old ink }

  if @find_off_page(ink) is some(cell) { fail cell }

  for edit row in ink { slide(edit row, @right, Cell.blank) }

  // Only blanks cross the edges, so each row has moved whole.
  prove every x: Int {
    every y: Int {
      if x + @right < 0 or y + @down < 0 { cell_at(old ink, x, y) is :blank }
    }
  }

  prove every x: Int {
    every y: Int { cell_at(ink, x + @right, y) == cell_at(old ink, x, y) }
  }

  slide(edit ink, @down, [])
}

fn Shift.find_off_page(self, ink: [List<Cell>]) -> OffPage? {
  for y, row in ink {
    lost = if y + @down < 0 { row.size } else { max(-@right, 0) }
    if row.first_items(lost).find_where(cell => cell is not :blank) is some(x) {
      return OffPage { x, y }
    }
  }

  none
}

// Adds blanks at the start, or drops items from it. A blank row or page may have too few to drop.
fn slide<T: Copy + Owned>(edit items: List<T>, offset: Offset, blank: T) {
  if offset > 0 { items = List.filled(offset, blank) + items }
  if offset < 0 { items.remove_range(0, min(-offset, items.size)) }
}
