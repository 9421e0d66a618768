// Forms of many shapes and shipments of awkward values, for tests to generate, and the drawn forms
// that several files of tests share.
import json

pub table Column | box_name: Str {
  item           | "item"
  goods          | "des"
  marks          | "mks"
  tariffs        | "hs"
  kg             | "kg"
  eur            | "eur"
}

// The boxes above the item area.
pub table Detail | box_name: Str {
  consignee      | "to"
  remarks        | "rem"
  seals          | "ids"
}

// A word of a description, and the code that's in it. The last few have to be named.
pub table Word | text: Str                   | code: Str {
  short        | "a"                         | ""
  plain        | "bolts"                     | ""
  long         | "Polyethylene"              | ""
  accents      | "De\u{301}shydrate\u{301}s" | ""
  chinese      | "不锈钢，螺栓"              | ""
  family       | "👩\u{200d}👧"              | ""
  newline      | "\n"                        | ""
  serial       | "s-47b"                     | "s-47b"
  capital      | "DEUTx"                     | "DEUTx"
  wide         | "ＡＢ"                      | "ＡＢ"
  inner        | "镀M8x40锌"                 | "M8x40"
  spaced       | "(u  n)"                    | "(u n)"
  plate        | "车京A12牌"                 | "京A12"
  overlapping  | "p q r"                     | "p q r"
}

// What the clerk names, for a word whose code wouldn't be guessed.
pub fn Word.named_codes(self) -> List<Text> {
  match self {
    :spaced => ["u n"]
    :plate => ["京A12"]
    :overlapping => ["q r", " p\tq"]
    else => []
  }
}

// Each is at most 5 columns wide.
pub table Code | text: Str {
  digit        | "7"
  spaced       | "09  2"
  lowercase    | "ab cd"
  ideographic  | "京A12"
}

// From 5 columns up, every code fits, and so does a reference to page 2.
pub type Width = Int where 5 <= it <= 24
pub type FirstRows = Int where 1 <= it <= 6
pub type LaterRows = Int where 3 <= it <= 7
pub type Places = Int where 0 <= it <= 3

pub const max_box_height = 3
pub type Height = Int where 1 <= it <= max_box_height
pub data BoxShape { width: Width, height: Height }

// The columns are drawn in the order of their keys. There's a box for each Detail.
pub data PageShape {
  keys: [u8; 6],
  goods: Width,
  marks: Width,
  tariffs: Width,
  boxes: [BoxShape; 3],
}

pub data Shape {
  first: PageShape,
  first_rows: FirstRows,
  later: PageShape,
  later_rows: LaterRows,
  kg_places: Places,
}
  where max(later.goods, later.marks) >= 6  // This is room for a reference to page 999.

// Few enough that there are under 1,000 pages.
pub type Words = List<Word> where it.size <= 14
pub type Codes = List<Code> where it.size <= 9

// A figure is a count of its last decimal place.
pub data Item { goods: Words, marks: Words, tariffs: Codes, kg: i32?, cents: i16 }
pub type Items = List<Item> where it.size <= 6

pub data Consignment { consignee: Words, remarks: Words, seals: Codes, items: Items }

pub const figure_width = 14

pub fn PageShape.columns(self) -> List<Column> {
  Column.all.sorted_by(column => @keys[Int(column)])
}

pub fn PageShape.width(self, column: Column) -> Size {
  match column {
    :item => 6
    :goods => @goods
    :marks => @marks
    :tariffs => @tariffs
    :kg | :eur => figure_width
  }
}

// All that's preprinted is a wide character at the start of each row, and a bar beside each box.
pub const margin = "表"

pub fn draw_row(boxes: [Text]) -> Text { "{margin}|{boxes.join("|")}|\n" }

pub fn draw_box(name: Str, width: Size) -> Text { "[{name.pad_end(width - 2)}]" }

// A blank name leaves its place empty.
pub fn draw_boxes(names: [Str], widths: [Size]) -> Text {
  draw_row(List.filled_by(names.size, at => {
    if names[at].is_empty() { " ".repeat(widths[at]) } else { draw_box(names[at], widths[at]) }
  }))
}

pub fn draw_table(names: [Str], widths: [Size], rows: Size) -> Text {
  draw_boxes(names, widths) + draw_row(widths.map(width => " ".repeat(width))).repeat(rows - 1)
}

fn draw_figures(names: [Str]) -> Text { draw_row(names.map(name => draw_box(name, figure_width))) }

fn draw_details(page: PageShape, line: Int) -> Text {
  draw_row(Detail.all.map(detail => {
    box = page.boxes[Int(detail)]
    name = if line == 0 { detail.box_name } else { "" }
    if line < box.height { draw_box(name, box.width) } else { " ".repeat(box.width) }
  }))
}

pub fn draw_page(page: PageShape, item_area: Str) -> Text {
  draw_figures(["page", "pages", "items", "kg.bf", "eur.bf"])
    + List.filled_by(max_box_height, line => draw_details(page, line)).join("")
    + "@items\n{item_area}@end\n"
    + draw_figures(["kg.cf", "eur.cf", "kg.total", "eur.total"])
}

fn draw_table_page(page: PageShape, rows: Size) -> Text {
  names = page.columns().map(column => column.box_name)
  draw_page(page, draw_table(names, page.columns().map(column => page.width(column)), rows))
}

pub fn join_pages(first: Str, later: Str, kg_places: Places) -> Text {
  "@text des optional\n@text mks optional\n@code hs optional\n"
    + "@text to optional\n@text rem optional\n@code ids optional\n"
    + "@number kg {kg_places} optional\n@number eur 2\n"
    + "@first\n{first}@continuation\n{later}"
}

pub fn draw_form(shape: Shape) -> Text {
  join_pages(
    draw_table_page(shape.first, shape.first_rows),
    draw_table_page(shape.later, shape.later_rows),
    shape.kg_places,
  )
}

pub fn prose(words: [Word]) -> Text { words.map(word => word.text).join(" ") }

pub fn figure(units: Int, places: Places) -> Text {
  sign = if units < 0 { "-" } else { "" }
  scale = Int(10).pow(places)
  fraction = if places == 0 { "" } else { ".{(units.abs() % scale).zero_pad(places)}" }
  "{sign}{units.abs() / scale}{fraction}"
}

fn write_text(words: [Word]) -> Text {
  text = json.quote(prose(words))
  codes = words.flat_map(word => word.named_codes()).map(code => json.quote(code))
  if codes.is_empty() { text } else { "\{\"text\": {text}, \"codes\": [{codes.join(", ")}]}" }
}

fn write_codes(codes: [Code]) -> Text { "[{codes.map(code => json.quote(code.text)).join(", ")}]" }

fn write_item(item: Item, kg_places: Places) -> Text {
  kg = if item.kg is some(units) { figure(units, kg_places) } else { "null" }
  "\{\"des\": {write_text(item.goods)}, \"mks\": {write_text(item.marks)}, "
    + "\"hs\": {write_codes(item.tariffs)}, \"kg\": {kg}, \"eur\": \"{figure(item.cents, 2)}\"}"
}

pub fn write_shipment(consignment: Consignment, kg_places: Places) -> Text {
  Consignment { consignee, remarks, seals, items } = consignment
  "\{\"to\": {write_text(consignee)}, \"rem\": {write_text(remarks)}, "
    + "\"ids\": {write_codes(seals)}, "
    + "\"items\": [{items.map(item => write_item(item, kg_places)).join(", ")}]}"
}

// One block on the first page, and two on a continuation sheet, whose tariff boxes are wider.
pub const block_form = """
  @text consignee optional
  @text goods
  @code tariff optional
  @number kg 0
  @first
  [consignee           ]
  @items
  @block
  |Goods                 |No [item]|
  |[goods               ]|[tariff ]|
  |[                    ]|kg [kg  ]|
  @end
  [kg.cf]
  @continuation
  [kg.bf]
  @items
  @block
  |Goods                 |No    [item]|
  |[goods               ]|[tariff    ]|
  |[                    ]|kg    [kg  ]|
  @block
  |Goods                 |No    [item]|
  |[goods               ]|[tariff    ]|
  |[                    ]|kg    [kg  ]|
  @end
  [kg.cf]
  """

// Two pages with a description of 12 columns, for a test to add its own fields and boxes to.
pub const bare_form = """
  @text goods
  @first
  @items
  [goods     ]

  @end
  @continuation
  @items
  [goods     ]


  @end
  """

pub const weighed_form = """
  @text goods
  @number kg 3 optional
  @first
  @items
  [goods     ] [kg   ]

  @end
  Net [kg.total]
  @continuation
  @items
  [goods     ] [kg   ]


  @end
  """

// Its description column is 12 wide on the first page, and 21 on the continuation page.
pub const plain_form = """
  @code ref optional
  @text goods
  @code hs
  @first
  [ref ] [page]/[pages] [items]
  @items
  |[item]|[goods     ]|[hs  ]|
  |      |            |      |
  |      |            |      |
  @end
  @continuation
  [ref ] [page]
  @items
  :[item]:[hs]:[goods              ]:
  :      :    :                     :
  :      :    :                     :
  @end
  """

// Its description column is 14 wide on the first page, and 20 on the continuation page.
pub const widening_form = """
  @text consignee optional
  @text goods
  @number kg 0
  @first
  [consignee   ]
  [            ]
  @items
  |[goods       ]|[kg ]|
  |              |     |
  @end
  [kg.cf]
  @continuation
  [kg.bf]
  @items
  |[goods             ]|[kg ]|
  |                    |     |
  |                    |     |
  |                    |     |
  @end
  [kg.cf]
  """
