// Fills tables of many shapes, and checks the rules in NOTES.md by reading the pages back. The
// shipments have cut words, wide characters, named codes, lists of codes, decimal figures and
// several notes. A value's height is taken from the program's wrapping, so audit.tests checks that.
import unicode
import ./fill { Page }
import ./helpers { filled }
import ./named
import ./readback { read_columns, read_details, read_figures, read_rows }
import ./samples {
  BoxShape, Code, Column, Consignment, Detail, Item, PageShape, Shape, Word, figure,
}
import ./wrap

// What's in each column on one row of an item area, in the order of `Column.all`.
type Row = List<Text>

// A page as it was read back. `details` has each box's lines, and `rows` leaves out
// the references to other pages.
data Paper {
  header: List<Text>,
  details: List<List<Text>>,
  rows: List<Row>,
  footer: List<Text>,
  from: Text?,
  onward: Text?,
}

// An item's or a note's rows, and the page that each is on.
data Entry { rows: List<Row>, pages: List<Size> }

fn Entry.lines(self, column: Column) -> List<Text> {
  @rows.map(row => row[Int(column)]).filter(line => not line.is_empty())
}

fn page_shape(shape: Shape, page: Size) -> PageShape {
  if page == 0 { shape.first } else { shape.later }
}

// The continuation page's widest column of text, or the leftmost of two that are as wide.
fn description_column(shape: Shape) -> Column {
  texts = shape.later.columns().filter(column => column is :goods | :marks)
  if shape.later.width(texts[1]) > shape.later.width(texts[0]) { texts[1] } else { texts[0] }
}

fn read_detail_boxes(lines: [Str], page: PageShape) -> List<List<Text>> {
  rows = lines.map(line => read_details(line, page))
  List.filled_by(page.boxes.size, at => {
    texts = rows.map(row => row[at])
    expect texts[page.boxes[at].height..].all(text => text.is_empty())
    texts.filter(text => not text.is_empty())
  })
}

// Blanks the row's reference, if it has one, and returns it.
fn take_reference(edit row: Row, column: Column, openings: [Str]) -> Text? {
  if not openings.any(opening => row[Int(column)].starts_with(opening)) { return none }
  reference = replace(edit row[Int(column)], "")
  expect row.all(box => box.is_empty())
  reference
}

fn read_paper(page: Page, shape: Shape, number: Size) -> Paper {
  lines = read_rows(page)
  drawn = page_shape(shape, number)
  area_top = 1 + samples.max_box_height
  var rows = lines[area_top..lines.size - 1].map(line => read_columns(line, drawn.columns(), drawn))
  expect rows.size == if number == 0 { shape.first_rows } else { shape.later_rows }
  column = description_column(shape)
  last = rows.size - 1
  from = take_reference(edit rows[0], column, ["(item ", "(note ", "(from ", "<"])
  onward = take_reference(edit rows[last], column, ["(continued ", "(see p", ">"])
  Paper {
    header: read_figures(lines[0], 5),
    details: read_detail_boxes(lines[1..area_top], drawn),
    rows,
    footer: read_figures(lines[lines.size - 1], 4),
    from,
    onward,
  }
}

fn read_entries(papers: [Paper]) -> List<Entry> {
  var entries = List<Entry>()
  for page, paper in papers {
    for row in paper.rows {
      if row.all(box => box.is_empty()) { continue }
      if not row[Int(Column.item)].is_empty() or row.any(box => box.starts_with("Note")) {
        entries.push(Entry { rows: [], pages: [] })
      }

      edit entry = entries[entries.size - 1]
      entry.rows.push(row)
      entry.pages.push(page)
    }
  }

  entries
}

fn squeezed(text: Str) -> Text { text.words().list().join("") }

// Nothing is lost or repeated, no code is split, and no word is cut that fits on a line.
fn check_prose(lines: [Text], words: [Word], narrowest: Size) {
  expect squeezed(lines.join("")) == squeezed(samples.prose(words))
  for word in Word.all {
    times = words.count(other => other == word)
    if not word.code.is_empty() {
      expect lines.sum(line => line.count(word.code)) == times
    } else if word is not :chinese | :newline and unicode.display_width(word.text) <= narrowest {
      expect lines.sum(line => line.words().list().count(other => other == word.text)) == times
    }
  }
}

fn narrowest(shape: Shape, column: Column) -> Size {
  min(shape.first.width(column), shape.later.width(column))
}

fn check_item(entry: Entry, item: Item, number: Int, shape: Shape) {
  check_prose(entry.lines(:goods), item.goods, narrowest(shape, :goods))
  check_prose(entry.lines(:marks), item.marks, narrowest(shape, :marks))
  expect entry.lines(:tariffs) == item.tariffs.map(code => "{code.text}")

  // Its number and its figures are on its first row, and no other.
  kg = if item.kg is some(units) { figure(units, shape.kg_places) } else { "" }
  for at, row in entry.rows {
    figures = [Column.item, :kg, :eur].map(column => row[Int(column)])
    expect figures == if at == 0 { ["{number}", kg, figure(item.cents, 2)] } else { ["", "", ""] }
  }

  height = max(
    item.tariffs.size,
    max(count_lines(item.goods, shape.later.goods), count_lines(item.marks, shape.later.marks)),
  )
  if height <= shape.later_rows { expect entry.pages.first() == entry.pages.last() }
}

fn count_lines(words: [Word], width: Size) -> Size {
  codes = words.flat_map(word => word.named_codes()).map(code => named.Code(wrap.tidy_line(code)))
  wrap.prose(samples.prose(words), codes).excerpt(0, width, 999).lines.size
}

fn longest_to_fit(width: Size, wordings: [Text]) -> Text {
  wordings.first_where(wording => wording.size <= width) else panic("the shortest always fits")
}

fn subject(entry: Size, item_count: Size) -> Text {
  if entry < item_count { "item {entry + 1}" } else { "note {entry - item_count + 1}" }
}

// There's a pair of references at each page break that's inside an entry, and at no other.
fn check_references(papers: [Paper], entries: [Entry], item_count: Size, shape: Shape) {
  expect papers[0].from is none and papers[papers.size - 1].onward is none
  column = description_column(shape)
  for page in 1..papers.size {
    split = entries.find_where(entry => entry.pages.has(page - 1) and entry.pages.has(page))
    expect papers[page - 1].onward
      == split.map(_ => longest_to_fit(page_shape(shape, page - 1).width(column), [
        "(continued on page {page + 1})",
        "(see p.{page + 1})",
        ">p.{page + 1}",
      ]))
    expect papers[page].from == split.map(at => longest_to_fit(shape.later.width(column), [
      "({subject(at, item_count)}, from page {page})",
      "(from p.{page})",
      "<p.{page}",
    ]))
  }
}

fn totals_of(items: [Item], shape: Shape) -> List<Text> {
  kg = items.sum(item => Int(item.kg else 0))
  [figure(kg, shape.kg_places), figure(items.sum(item => Int(item.cents)), 2)]
}

fn check_totals(papers: [Paper], items: [Item], shape: Shape) {
  var seen = 0
  for page, paper in papers {
    counts: List<Text> = ["{page + 1}", "{papers.size}", "{items.size}"]
    expect paper.header == counts + totals_of(items[..seen], shape)
    seen += paper.rows.count(row => not row[Int(Column.item)].is_empty())
    expect paper.footer == totals_of(items[..seen], shape) + totals_of(items, shape)
  }
}

fn check_detail(lines: [Text], detail: Detail, consignment: Consignment, narrowest: Size) {
  match detail {
    :consignee => check_prose(lines, consignment.consignee, narrowest)
    :remarks => check_prose(lines, consignment.remarks, narrowest)
    :seals => { expect lines == consignment.seals.map(code => "{code.text}") }
  }
}

fn overflows(detail: Detail, consignment: Consignment, box: BoxShape) -> Bool {
  box.height < match detail {
    :consignee => count_lines(consignment.consignee, box.width)
    :remarks => count_lines(consignment.remarks, box.width)
    :seals => consignment.seals.size
  }
}

// Checks the note's heading, and that it's all in one column, and returns the lines below that.
fn read_note(note: Entry, number: Int, detail: Detail, shape: Shape) -> List<Text> {
  column = description_column(shape)
  expect Column.all.all(other => other == column or note.lines(other).is_empty())
  lines = note.lines(column)
  last = lines.find_where(line => line.ends_with(":")) else panic("a note has a heading")
  expect squeezed(lines[..last + 1].join("")) == "Note{number}({detail.box_name}):"
  copy lines[last + 1..]
}

// A box has all of its value if that fits, and otherwise ends by referring to a note that has it.
fn check_details(papers: [Paper], notes: [Entry], consignment: Consignment, shape: Shape) {
  var noted = List<Detail>()
  for page, paper in papers {
    for at, detail in Detail.all {
      lines = paper.details[at]
      box = page_shape(shape, page).boxes[at]
      if not overflows(detail, consignment, box) {
        check_detail(lines, detail, consignment, box.width)
        continue
      }

      noted.push_unique(detail)
      number = (noted.find(detail) else panic("it was just added")) + 1
      start = notes[number - 1].pages[0] + 1
      expect lines.size == box.height
        and lines.last() == longest_to_fit(box.width, [
          "(see note {number}, page {start})",
          "(note {number}, p.{start})",
          "(note {number})",
          "*{number}",
        ])

      in_full = read_note(notes[number - 1], number, detail, shape)
      check_detail(in_full, detail, consignment, narrowest(shape, description_column(shape)))
      expect squeezed(in_full.join("")).starts_with(squeezed(lines[..lines.size - 1].join("")))
      expect not lines.any(line => ["(u", "京", "p", "p q"].any(half => line.ends_with(half)))
    }
  }

  expect notes.size == noted.size
}

// Returns the previews, once they've passed.
fn audit(shape: Shape, consignment: Consignment) -> Text {
  pages = filled(samples.draw_form(shape), samples.write_shipment(consignment, shape.kg_places))
  papers = List.filled_by(pages.size, page => read_paper(pages[page], shape, page))
  entries = read_entries(papers)

  items = consignment.items
  for at, item in items { check_item(entries[at], item, at + 1, shape) }
  check_details(papers, entries[items.size..], consignment, shape)
  check_references(papers, entries, items.size, shape)
  check_totals(papers, items, shape)

  // No continuation sheet is wasted.
  for page in 1..papers.size { expect entries.any(entry => entry.pages.has(page)) }

  pages.map(page => page.preview).join("")
}

test "forms of every shape keep every rule" (shape: Shape, consignment: Consignment) {
  _ = audit(shape, consignment)
}

const tall = BoxShape { width: 5, height: 3 }
const short = BoxShape { width: 5, height: 1 }

const narrow_shape = Shape {
  first: PageShape {
    keys: [0, 1, 2, 3, 4, 5],
    goods: 5,
    marks: 5,
    tariffs: 5,
    boxes: [tall, tall, tall],
  },
  first_rows: 3,
  later: PageShape {
    keys: [5, 3, 4, 0, 2, 1],
    goods: 6,
    marks: 5,
    tariffs: 7,
    boxes: [short, tall, short],
  },
  later_rows: 3,
  kg_places: 3,
}

test "a shipment with every kind of word and code keeps every rule in the narrowest boxes" {
  codes = Code.all[..] + Code.all
  item = Item { goods: Word.all, marks: Word.all.reversed(), tariffs: codes, kg: -5, cents: 1 }
  previews = audit(narrow_shape, Consignment {
    consignee: [:plain, :serial],
    remarks: Word.all,
    seals: codes,
    items: [item, item],
  })

  for sight in ["|Polye|", "|不锈 |", "|京A12  |", ">p.10", "<p.9", " -0.010|", "|*3   |"] {
    expect previews.contains(sight)
  }
}
