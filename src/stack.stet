// A column's boxes on one page, one in each block. Its lines run on from each box into the next.
part proofs/stack

import ./sheet { Align, Imprint, Rect, Sheet }

pub type Stack {
  pub readonly boxes: List<Rect>,
  pub readonly width: Size,
  pub readonly height: Size,  // This is each box's height.
}
  claim @boxes.size >= 1 and @height >= 1 and are_apart(@boxes)
  claim every box in @boxes { box.width == @width and box.height == @height }

pub spec fn are_apart(boxes: [Rect]) -> Bool {
  every i in 0..boxes.size {
    every j in 0..boxes.size { i == j or boxes[i].is_apart_from(boxes[j]) }
  }
}

pub spec fn Stack.is_apart_from(self, other: Rect) -> Bool {
  every box in @boxes { box.is_apart_from(other) }
}

pub fn Stack.new(boxes: [Rect]) -> Stack {
  proved require boxes.size >= 1 and boxes[0].height >= 1 and are_apart(boxes)
  proved require every box in boxes {
    box.width == boxes[0].width and box.height == boxes[0].height
  }

  claim result.boxes == boxes

  Stack { boxes, width: boxes[0].width, height: boxes[0].height }
}

pub fn Stack.lines(self) -> Size { @boxes.size * @height }

// Writes the lines one below the other. `first_line` counts from the top of that block's box.
pub fn Stack.write(
  self,
  edit sheet: Sheet,
  block: Size,
  first_line: Size,
  lines: [Text],
  align: Align,
) {
  proved require @is_free(sheet, block, first_line)
  claim sheet.extends(old sheet)
  claim every imprint in sheet.added(old sheet) {
    @is_on_lines(imprint, block, first_line, first_line + lines.size)
  }

  claim if succeeds { @shows(sheet, block, first_line, lines) }

  for offset, text in lines {
    line = first_line + offset
    sheet.write(@boxes[block + line / @height], line % @height, text, align)
  }
}

// Writes the text on the top line of each block's box, from `first` up to `end`.
pub fn Stack.write_in_each(
  self,
  edit sheet: Sheet,
  first: Size,
  end: Size,
  text: Str,
  align: Align,
) {
  proved require @is_free(sheet, first, 0) and end <= @boxes.size
  claim sheet.extends(old sheet)
  claim every imprint in sheet.added(old sheet) { @is_in_blocks(imprint, first, end) }
  claim if succeeds {
    every block in first..end {
      any imprint in sheet.imprints {
        imprint.box == @boxes[block] and imprint.line == 0 and imprint.text == text
      }
    }
  }

  for block in first..end { sheet.write(@boxes[block], 0, text, align) }
}

// The boxes are on blank paper, and nothing has been written in them from this line down.
pub spec fn Stack.is_free(self, sheet: Sheet, block: Int, line: Int) -> Bool {
  every at, box in @boxes {
    at < block or sheet.is_free(box, line - (at - block) * @height)
  }
}

// It's on one of the lines from `first` up to `end`, counting from the top of that block's box.
pub spec fn Stack.is_on_lines(self, imprint: Imprint, block: Int, first: Int, end: Int) -> Bool {
  imprint.line < @height and any at, box in @boxes {
    imprint.box == box and at >= block and first <= (at - block) * @height + imprint.line < end
  }
}

pub spec fn Stack.is_in_blocks(self, imprint: Imprint, first: Int, end: Int) -> Bool {
  any at, box in @boxes { imprint.box == box and first <= at < end }
}

pub spec fn Stack.shows(self, sheet: Sheet, block: Int, first_line: Int, lines: [Text]) -> Bool {
  every offset, text in lines {
    any imprint in sheet.imprints {
      imprint.text == text
        and @is_on_lines(imprint, block, first_line + offset, first_line + offset + 1)
    }
  }
}
