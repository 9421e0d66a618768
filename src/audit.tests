// Fills a plain table with words of one length, and reads the pages back, as a customs officer
// would. It catches two things that varied_audit.tests can't:
// - An item that's split because it was wrapped badly. Its height is worked out here by arithmetic,
//   where that audit asks the program's own wrapping.
// - A fault that takes longer shipments and descriptions, or a table with no [item] column.
import ./fill { Page }
import ./helpers { filled }
import ./readback { read_boxes, read_rows }
import ./samples { draw_boxes, draw_table }

type Width = Int where 12 <= it <= 26
type FirstRows = Int where 1 <= it <= 6
type LaterRows = Int where 3 <= it <= 7
type WordCount = Int where 1 <= it <= 30

data Shape { first_width: Width, first_rows: FirstRows, later_width: Width, later_rows: LaterRows }
data Item { words: WordCount, kg: i16 }

// Every row has a description, a code and a figure.
fn box_widths(description: Width) -> List<Size> { [description, 8, 10] }

fn draw_page(width: Width, rows: Size) -> Text {
  widths = box_widths(width)
  draw_boxes(["sender", "", "kg.bf"], widths)
    + "@items\n{draw_table(["goods", "hs", "kg"], widths, rows)}@end\n"
    + draw_boxes(["", "", "kg.cf"], widths)
}

// Each word is 6 characters long, and says whose it is. The sender is owner 0.
fn words_of(owner: Int, count: WordCount) -> List<Text> {
  List.filled_by(count, at => "{owner.zero_pad(3)}_{at.zero_pad(2)}")
}

fn code_of(owner: Int) -> Text { "hs  {owner.zero_pad(3)}x" }

fn fill_generated(shape: Shape, sender_words: WordCount, items: [Item]) -> List<Page> {
  form = "@text sender\n@text goods\n@code hs\n@number kg 0\n"
    + "@first\n{draw_page(shape.first_width, shape.first_rows)}"
    + "@continuation\n{draw_page(shape.later_width, shape.later_rows)}"
  objects = List.filled_by(items.size, at => {
    goods = words_of(at + 1, items[at].words).join(" ")
    "\{\"goods\": \"{goods}\", \"hs\": \"{code_of(at + 1)}\", \"kg\": {items[at].kg}}"
  })

  sender = words_of(0, sender_words).join(" ")
  filled(form, "\{\"sender\": \"{sender}\", \"items\": [{objects.join(", ")}]}")
}

// A row of a preview, as it was read back.
data Row { goods: Text, code: Text, kg: Int? }

fn read_page(page: Page, width: Width) -> List<Row> {
  read_rows(page).map(row => {
    boxes = read_boxes(row, box_widths(width))
    Row { goods: boxes[0].trim(), code: boxes[1].trim(), kg: boxes[2].trim().to_int() }
  })
}

fn item_rows(page: [Row]) -> [Row] { page[1..page.size - 1] }

fn pages_with(word: Str, paper: [List<Row>]) -> List<Int> {
  numbers = List.filled_by(paper.size, at => at + 1)
  numbers.filter(number => item_rows(paper[number - 1]).any(line => line.goods.contains(word)))
}

fn check_codes_and_totals(paper: [List<Row>], items: [Item]) {
  var seen = 0, total = 0
  for page in paper {
    expect page[0].kg == total
    for line in item_rows(page) {
      if line.code.is_empty() and line.kg is none { continue }
      expect line.code == code_of(seen + 1) and line.kg == Int(items[seen].kg)
      total += items[seen].kg
      seen += 1
    }

    expect page[page.size - 1].kg == total
  }

  expect seen == items.size
}

fn check_descriptions(paper: [List<Row>], items: [Item], shape: Shape) {
  var printed = List<Text>(), expected = List<Text>()
  for page in paper {
    for line in item_rows(page) {
      for word in line.goods.words() {
        if word.has('_') and not word.starts_with("000") { printed.push(word) }
      }
    }
  }

  // A word and the space after it take 7 columns.
  sheet_capacity = (shape.later_width + 1) / 7 * shape.later_rows
  for at, item in items {
    expected.append(words_of(at + 1, item.words))
    numbers = pages_with("{(at + 1).zero_pad(3)}_", paper)
    if item.words <= sheet_capacity { expect numbers.size == 1 }
    for number in numbers[1..] {
      before = paper[number - 2]
      expect before[before.size - 2].goods.ends_with("{number})")
      expect paper[number - 1][1].goods.ends_with("{number - 1})")
    }
  }

  expect printed == expected
}

// Each sender's box has all of the sender, or refers to a note that does.
fn check_sender(paper: [List<Row>], words: [Text]) {
  cut_boxes = paper.map(page => page[0].goods).filter(text => text != words.join(" "))
  if cut_boxes.is_empty() {
    expect pages_with("Note", paper).is_empty()
    return
  }

  start = pages_with("Note 1", paper)[0]
  for text in cut_boxes {
    expect ["(see note 1, page {start})", "(note 1, p.{start})", "(note 1)"].has(text)
  }

  for word in words { expect pages_with(word, paper).size == 1 }
}

// Few enough that their numbers, and their pages', have at most three digits.
type Items = List<Item> where it.size <= 25

test "a plain table of numbered words keeps every rule" (
  shape: Shape,
  sender_words: WordCount,
  items: Items,
) {
  pages = fill_generated(shape, sender_words, items)
  paper = List.filled_by(
    pages.size,
    at => read_page(pages[at], if at == 0 { shape.first_width } else { shape.later_width }),
  )
  check_codes_and_totals(paper, items)
  check_descriptions(paper, items, shape)
  check_sender(paper, words_of(0, sender_words))
}
