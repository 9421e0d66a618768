// Inks each page of a shipment's layout.
import ./amounts
import ./fields { Field }
import ./flow { Part }
import ./form as forms { Form, Slot, Template }
import ./layout as layouts { Layout, lay_out, subject }
import ./notes
import ./references
import ./sheet { Align, Imprint, Rect, Sheet, TooWide }
import ./shift as shifts { OffPage, Shift }
import ./shipment { Refusal, Shipment }
import ./stack as stacks { Stack }

// A page as it will look, and the characters that the printer adds to make it so.
pub data Page { preview: Text, print: Text }

pub fn pages(form: Form, shipment: Shipment, shift: Shift = Shift {}) -> List<Page> {
  proved require shipment.is_for(form)
  claim if fails {
    lay_out failed _ or fill_page failed _ or Shift.apply failed _
  }

  // Every page is moved by the same amount.
  claim before Shift.apply(applied, _) { applied == shift }
  claim if succeeds { Shift.apply.calls.size == result.size }

  var layout = lay_out(form, shipment, notes.needed([form.first], shipment))

  // A continuation sheet's boxes only need notes if there is such a sheet.
  noted = notes.needed([form.first, form.continuation], shipment)
  if layout.pages.size > 1 and noted != layout.noted { layout = lay_out(form, shipment, noted) }

  List.filled_by(layout.pages.size, page => {
    sheet = fill_page(layout, page)
    preview = sheet.preview()
    print = sheet.print(shift) catch cell { fail off_page(page, cell, shift) }
    Page { preview, print }
  })
}

fn fill_page(layout: Layout, page: Size) -> Sheet {
  proved require page < layout.pages.size
  spec template = layout.form.template(page)

  // All of the ink is in the boxes and columns of this page of the form. In the item area, it's in
  // the blocks of this page's parts, and a figure is only ever at the top of an item's first block.
  claim if succeeds {
    result.preprinted == template.preprinted and every imprint in result.imprints {
      (any slot in template.slots { imprint.box == slot.rect })
        or any part in layout.pages[page] { is_ink_of(layout, imprint, part) }
    }
  }

  // It's only refused for a line that's wider than its box.
  claim if fails { Sheet.write failed _ }

  // A box for a total shows the exact sum of the figures that it stands for.
  claim if succeeds {
    every slot in template.slots { shows_total(layout, result, slot, page) }
  }

  // Each box outside the item area has its value, or a reference to the note that has it.
  claim if succeeds {
    every slot in template.slots { result.shows(slot.rect, slot_lines(layout, slot, page)) }
  }

  // Each part's lines are in their columns, from its first block on, and so are its numbers.
  claim if succeeds {
    every part in layout.pages[page] { shows_part(layout, result, part) }
  }

  var sheet = Sheet(layout.form.template(page).preprinted)
  fill_slots(layout, edit sheet, page)
  fill_item_area(layout, edit sheet, page)
  sheet
}

fn fill_slots(layout: Layout, edit sheet: Sheet, page: Size) {
  spec slots = layout.form.template(page).slots
  proved require page < layout.pages.size
  proved require sheet.preprinted == layout.form.template(page).preprinted
    and sheet.imprints.size == 0
  claim sheet.preprinted == (old sheet).preprinted
  claim if succeeds {
    (every imprint in sheet.imprints {
      any slot in slots { imprint.box == slot.rect }
    }) and every slot in slots { shows_total(layout, sheet, slot, page) }
  }

  claim if succeeds {
    every slot in slots { sheet.shows(slot.rect, slot_lines(layout, slot, page)) }
  }

  for at, slot in layout.form.template(page).slots {
    invariant every imprint in sheet.imprints {
      any done in 0..at { imprint.box == slots[done].rect }
    }

    invariant every done in 0..at { shows_total(layout, sheet, slots[done], page) }
    invariant every done in 0..at {
      sheet.shows(slots[done].rect, slot_lines(layout, slots[done], page))
    }

    fill_slot(layout, edit sheet, slot, page) catch error { fail too_wide(slot.name, page, error) }
  }
}

fn fill_item_area(layout: Layout, edit sheet: Sheet, page: Size) {
  spec template = layout.form.template(page)
  proved require page < layout.pages.size
    and every stack in template.columns { stack.is_free(sheet, 0, 0) }
  claim sheet.extends(old sheet)
  claim if succeeds {
    (every imprint in sheet.added(old sheet) {
      any part in layout.pages[page] { is_ink_of(layout, imprint, part) }
    }) and every part in layout.pages[page] { shows_part(layout, sheet, part) }
  }

  for at, part in layout.pages[page] {
    invariant sheet.extends(old sheet)
    invariant every stack in template.columns {
      stack.is_free(sheet, if at == 0 { 0 } else { layout.pages[page][at - 1].end_block() }, 0)
    }

    invariant every imprint in sheet.added(old sheet) {
      any placed in layout.pages[page] { is_ink_of(layout, imprint, placed) }
    }

    invariant every done in 0..at { shows_part(layout, sheet, layout.pages[page][done]) }

    fill_part(layout, edit sheet, part)
  }
}

spec fn is_ink_of(layout: Layout, imprint: Imprint, part: Part) -> Bool {
  any column in 0..layout.form.columns.size { is_ink_in_column(layout, imprint, part, column) }
}

spec fn is_ink_in_column(layout: Layout, imprint: Imprint, part: Part, column: Size) -> Bool {
  require column < layout.form.columns.size

  stack = layout.form.template(part.page).columns[column]
  stack.is_in_blocks(imprint, part.first_block, part.end_block())
    and if layouts.is_numbers(layout.form.columns[column]) {
      is_opening_figure(layout, imprint, part, stack)
    }
}

// It's on the top line of its box, in the first block that an item takes.
spec fn is_opening_figure(layout: Layout, imprint: Imprint, part: Part, stack: Stack) -> Bool {
  layouts.opens_item(part, layout.shipment.items.size)
    and stack.boxes.get(part.first_block) == imprint.box
    and imprint.line == 0
}

spec fn shows_part(layout: Layout, sheet: Sheet, part: Part) -> Bool {
  part.excerpts.size == layout.form.columns.size and every column in 0..part.excerpts.size {
    shows_excerpt(layout, sheet, part, column) and shows_numbers(layout, sheet, part, column)
  }
}

spec fn shows_excerpt(layout: Layout, sheet: Sheet, part: Part, column: Size) -> Bool {
  require column < part.excerpts.size and column < layout.form.columns.size

  stack = layout.form.template(part.page).columns[column]
  first_line = layout.areas.lines_lost(column, part.references_above())
  stack.shows(sheet, part.first_block, first_line, part.excerpts[column].lines)
}

// On a form with blocks, each one that an item takes has its number, on the box's top line.
spec fn shows_numbers(layout: Layout, sheet: Sheet, part: Part, column: Size) -> Bool {
  require column < layout.form.columns.size

  is_item = part.entry < layout.shipment.items.size
  if is_item and not layout.form.is_table and layout.form.columns[column] is :item_number {
    stack = layout.form.template(part.page).columns[column]
    every block in part.first_block..part.end_block() {
      any imprint in sheet.imprints {
        stack.boxes.get(block) == imprint.box
          and imprint.line == 0
          and amounts.means(imprint.text.bytes, part.entry + 1, 0)
      }
    }
  }
}

spec fn shows_total(layout: Layout, sheet: Sheet, slot: Slot, page: Int) -> Bool {
  require 0 <= page < layout.pages.size

  if slot.content is :total(total, column, places) {
    any imprint in sheet.imprints {
      imprint.box == slot.rect
        and amounts.means(imprint.text.bytes, layout.total_due(total, column, page), places)
    }
  }
}

fn fill_slot(layout: Layout, edit sheet: Sheet, slot: Slot, page: Size) {
  proved require is_slot_on(layout, slot, page)
    and slot.rect.height > 0
    and sheet.is_free(slot.rect, 0)
  claim sheet.extends(old sheet)
    and every imprint in sheet.added(old sheet) { imprint.box == slot.rect }
  claim if succeeds { shows_total(layout, sheet, slot, page) }
  claim if succeeds { sheet.shows(slot.rect, slot_lines(layout, slot, page)) }

  write_lines(edit sheet, slot.rect, slot_lines(layout, slot, page), slot.align())
}

fn slot_lines(layout: Layout, slot: Slot, page: Size) -> List<Text> {
  proved require is_slot_on(layout, slot, page) and slot.rect.height > 0
  claim if slot.content is :total(total, column, places) {
    result is [line] and amounts.means(line.bytes, layout.total_due(total, column, page), places)
  }

  // A field is all there, or its last line says where its note is.
  claim if slot.content is :field(field) {
    value = layout.shipment.detail(field).passage()
    value.is_broken_into(result, 0, value.text.size) or any note, noted in layout.noted {
      noted.name == field.name
        and result.last()
          == references.see_note(note + 1, layout.note_pages[note] + 1, slot.rect.width)
    }
  }

  // Above a reference is the start of the value, which doesn't stop inside a code.
  claim if slot.content is :field(field) {
    value = layout.shipment.detail(field).passage()
    value.is_broken_into(result, 0, value.text.size)
      or (result.size > 0 and any end in 0..value.text.size + 1 {
        value.is_broken_into(result[..result.size - 1], 0, end) and not value.splits_code(end)
      })
  }

  match slot.content {
    :field(field) => field_lines(layout, field, slot.rect)
    :total(total, column, places) => [amounts.format(layout.total(total, column, page), places)]
    :page_number => ["{page + 1}"]
    :page_count => ["{layout.pages.size}"]
    :item_count => ["{layout.shipment.items.size}"]
  }
}

fn field_lines(layout: Layout, field: Field, box: Rect) -> List<Text> {
  passage = layout.passage_of(field)
  if not notes.overflows(passage, box) { return passage.excerpt(0, box.width, box.height).lines }

  note = layout.noted.find_where(noted => noted.name == field.name)
    else panic("what overflows has a note")
  reference = references.see_note(note + 1, layout.note_pages[note] + 1, box.width)
  passage.excerpt(0, box.width, box.height - 1).lines + [reference]
}

spec fn is_slot_on(layout: Layout, slot: Slot, page: Int) -> Bool {
  0 <= page < layout.pages.size
    and forms.is_bound_as_named(slot.name, slot.content, layout.form.columns)
}

spec fn is_part_of(layout: Layout, part: Part) -> Bool {
  items = layout.shipment.items
  flow.is_inside_area(part, layout.areas)
    and layouts.has_figures_once(part, layout.form, items.size)
    and if layouts.opens_item(part, items.size) { layouts.has_figures_of(part, items[part.entry]) }
}

fn fill_part(layout: Layout, edit sheet: Sheet, part: Part) {
  spec template = layout.form.template(part.page)
  proved require is_part_of(layout, part)
  proved require every stack in template.columns { stack.is_free(sheet, part.first_block, 0) }
  claim sheet.extends(old sheet)
  claim every imprint in sheet.added(old sheet) { is_ink_of(layout, imprint, part) }
  claim if succeeds { shows_part(layout, sheet, part) }

  for at, column in layout.form.columns {
    invariant sheet.extends(old sheet)
    invariant every imprint in sheet.added(old sheet) { is_ink_of(layout, imprint, part) }
    invariant every later in at..template.columns.size {
      template.columns[later].is_free(sheet, part.first_block, 0)
    }

    invariant every done in 0..at { shows_excerpt(layout, sheet, part, done) }
    invariant every done in 0..at { shows_numbers(layout, sheet, part, done) }

    stack = layout.form.template(part.page).columns[at]
    fill_column(layout, edit sheet, part, at, stack) catch error {
      if layouts.noted_name(part.entry, layout.shipment, layout.noted) is some(name) {
        fail too_wide(name, part.page, error, box: "the space for its overflow")
      }

      fail too_wide("{subject(part.entry, layout.shipment)}, {column.name()}", part.page, error)
    }
  }
}

fn fill_column(layout: Layout, edit sheet: Sheet, part: Part, column: Size, stack: Stack) {
  proved require is_part_of(layout, part) and column < layout.form.columns.size
  proved require stack == layout.form.template(part.page).columns[column]
  proved require stack.is_free(sheet, part.first_block, 0)
  claim sheet.extends(old sheet)
  claim every imprint in sheet.added(old sheet) { is_ink_in_column(layout, imprint, part, column) }

  claim if succeeds {
    shows_excerpt(layout, sheet, part, column) and shows_numbers(layout, sheet, part, column)
  }

  write_excerpt(layout, edit sheet, part, column, stack)
  if not repeats_number(layout, part, column) { return }

  // The excerpt has already put the number in the item's first block.
  first = if part.is_resumed { part.first_block } else { part.first_block + 1 }
  number = layout.shipment.items[part.entry][column].passage().text
  stack.write_in_each(edit sheet, first, part.end_block(), number, :right)
}

// Writes a column's lines, and any references above and below them.
fn write_excerpt(layout: Layout, edit sheet: Sheet, part: Part, column: Size, stack: Stack) {
  proved require is_part_of(layout, part) and column < layout.form.columns.size
  proved require stack == layout.form.template(part.page).columns[column]
  proved require stack.is_free(sheet, part.first_block, 0)
  claim sheet.extends(old sheet)
  claim every imprint in sheet.added(old sheet) {
    stack.is_on_lines(imprint, part.first_block, 0, part.blocks * stack.height)
  }

  claim every imprint in sheet.added(old sheet) {
    stack.is_in_blocks(imprint, part.first_block, part.end_block())
  } by {
    // This follows from the claim above, since the part's blocks hold just that many lines.
    stacks.lines_stay_in_blocks(stack, imprint, part.first_block, part.blocks)
  }

  claim if layout.form.columns[column].holds_figures() {
    every imprint in sheet.added(old sheet) { is_opening_figure(layout, imprint, part, stack) }
  }

  claim if succeeds { shows_excerpt(layout, sheet, part, column) }

  page_number = part.page + 1
  has_references = column == layout.form.description_column
  if has_references and part.is_resumed {
    reference =
      references.continued_from(subject(part.entry, layout.shipment), page_number - 1, stack.width)
    stack.write(edit sheet, part.first_block, 0, [reference], :left)
  }

  stack.write(
    edit sheet,
    part.first_block,
    layout.areas.lines_lost(column, part.references_above()),
    part.excerpts[column].lines,
    layout.form.columns[column].align(),
  )
  if has_references and part.is_continued {
    reference = references.continued_on(page_number + 1, stack.width)
    stack.write(edit sheet, part.first_block, part.blocks * stack.height - 1, [reference], :left)
  }
}

// An item's number goes in each block that it takes, but only on its first row of a table.
fn repeats_number(layout: Layout, part: Part, column: Size) -> Bool {
  not layout.form.is_table
    and layout.form.columns[column] is :item_number
    and part.entry < layout.shipment.items.size
}

fn write_lines(edit sheet: Sheet, box: Rect, lines: [Text], align: Align) {
  proved require sheet.is_free(box, 0)
  claim sheet.extends(old sheet)
  claim every imprint in sheet.added(old sheet) { imprint.box == box and imprint.line < lines.size }
  claim if succeeds { sheet.shows(box, lines) }

  for line, text in lines { sheet.write(box, line, text, align) }
}

fn too_wide(place: Str, page: Size, error: TooWide, box: Str = "its box") -> Refusal {
  Refusal {
    place,
    problem: "\"{error.text}\" can't be split, and needs {error.needed} columns, "
      + "but {box} on page {page + 1} has {error.width}",
  }
}

fn off_page(page: Size, cell: OffPage, shift: Shift) -> Refusal {
  option = if cell.y + shift.down < 0 { "--up {-shift.down}" } else { "--left {-shift.right}" }
  Refusal {
    place: "page {page + 1}, row {cell.y + 1}, column {cell.x + 1}",
    problem: "{option} would move what's printed here off the page",
  }
}
