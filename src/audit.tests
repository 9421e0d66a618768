// Fills generated forms with generated shipments, and checks the rules in NOTES.md by reading the
// pages back, as a customs officer would.
import ./fill { Page }
import ./helpers { filled }

type Width = Int where 12 <= it <= 26
type FirstRows = Int where 1 <= it <= 6
type LaterRows = Int where 3 <= it <= 7
type WordCount = Int where 1 <= it <= 30

data Shape { first_width: Width, first_rows: FirstRows, later_width: Width, later_rows: LaterRows }
data Item { words: WordCount, kg: i16 }

// Every row is a description, a code 8 columns wide and a figure 10 wide, with a bar after each.
fn row(width: Width, goods: Str, code: Str, kg: Str) -> Text {
  "{box(goods, width)}|{box(code, 8)}|{box(kg, 10)}|\n"
}

fn box(name: Str, width: Size) -> Text {
  if name.is_empty() { " ".repeat(width) } else { "[{name.pad_end(width - 2)}]" }
}

fn draw_page(width: Width, rows: Size) -> Text {
  row(width, "sender", "", "kg.bf")
    + "@items\n"
    + row(width, "goods", "hs", "kg")
    + row(width, "", "", "").repeat(rows - 1)
    + "@end\n"
    + row(width, "", "", "kg.cf")
}

// Each word is 6 characters long, and says whose it is. The sender is owner 0.
fn words_of(owner: Int, count: WordCount) -> List<Text> {
  List.filled_by(count, at => "{owner.zero_pad(3)}_{at.zero_pad(2)}")
}

fn code_of(owner: Int) -> Text { "hs  {owner.zero_pad(3)}x" }

fn fill_generated(shape: Shape, sender_words: WordCount, items: [Item]) -> List<Page> {
  form = "@text sender\n@text goods\n@code hs\n@number kg 0\n"
    + "@first\n{draw_page(shape.first_width, shape.first_rows)}"
    + "@continuation\n{draw_page(shape.later_width, shape.later_rows)}"
  objects = List.filled_by(items.size, at => {
    goods = words_of(at + 1, items[at].words).join(" ")
    "\{\"goods\": \"{goods}\", \"hs\": \"{code_of(at + 1)}\", \"kg\": {items[at].kg}}"
  })

  sender = words_of(0, sender_words).join(" ")
  filled(form, "\{\"sender\": \"{sender}\", \"items\": [{objects.join(", ")}]}")
}

// A row of a preview, as it was read back.
data Row { goods: Text, code: Text, kg: Int? }

// Also checks that the bars are where they were drawn, and that the print has all the rest.
fn read_rows(page: Page, width: Width) -> List<Row> {
  lines = page.preview.lines()
  expect page.print == lines.map(line => line.replace("|", " ").trim_end() + "\n").join("")
  lines.map(line => {
    boxes = line.split('|').list()
    expect boxes.map(text => text.size) == [width, 8, 10, 0]
    Row { goods: boxes[0].trim(), code: boxes[1].trim(), kg: boxes[2].trim().to_int() }
  })
}

fn item_rows(page: [Row]) -> [Row] { page[1..page.size - 1] }

fn pages_with(word: Str, paper: [List<Row>]) -> List<Int> {
  numbers = List.filled_by(paper.size, at => at + 1)
  numbers.filter(number => item_rows(paper[number - 1]).any(line => line.goods.contains(word)))
}

fn check_codes_and_totals(paper: [List<Row>], items: [Item]) {
  var seen = 0, total = 0
  for page in paper {
    expect page[0].kg == total
    for line in item_rows(page) {
      if line.code.is_empty() and line.kg is none { continue }
      expect line.code == code_of(seen + 1) and line.kg == Int(items[seen].kg)
      total += items[seen].kg
      seen += 1
    }

    expect page[page.size - 1].kg == total
  }

  expect seen == items.size
}

fn check_descriptions(paper: [List<Row>], items: [Item], shape: Shape) {
  var printed = List<Text>(), expected = List<Text>()
  for page in paper {
    for line in item_rows(page) {
      for word in line.goods.words() {
        if word.has('_') and not word.starts_with("000") { printed.push(word) }
      }
    }
  }

  sheet_capacity = (shape.later_width + 1) / 7 * shape.later_rows
  for at, item in items {
    expected.append(words_of(at + 1, item.words))
    numbers = pages_with("{(at + 1).zero_pad(3)}_", paper)
    if item.words <= sheet_capacity { expect numbers.size == 1 }
    for number in numbers[1..] {
      before = paper[number - 2]
      expect before[before.size - 2].goods.ends_with("{number})")
      expect paper[number - 1][1].goods.ends_with("{number - 1})")
    }
  }

  expect printed == expected
}

// Each sender's box has all of the sender, or refers to a note that does.
fn check_sender(paper: [List<Row>], words: [Text]) {
  cut_boxes = paper.map(page => page[0].goods).filter(text => text != words.join(" "))
  if cut_boxes.is_empty() {
    expect pages_with("Note", paper).is_empty()
    return
  }

  start = pages_with("Note 1", paper)[0]
  for text in cut_boxes {
    expect ["(see note 1, page {start})", "(note 1, p.{start})", "(note 1)"].has(text)
  }

  for word in words { expect pages_with(word, paper).size == 1 }
}

// Few enough that their numbers, and their pages', have at most three digits.
type Items = List<Item> where it.size <= 25

test "the printed pages keep every rule" (shape: Shape, sender_words: WordCount, items: Items) {
  pages = fill_generated(shape, sender_words, items)
  paper = List.filled_by(
    pages.size,
    at => read_rows(pages[at], if at == 0 { shape.first_width } else { shape.later_width }),
  )
  check_codes_and_totals(paper, items)
  check_descriptions(paper, items, shape)
  check_sender(paper, words_of(0, sender_words))
}
