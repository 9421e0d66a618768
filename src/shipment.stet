// Reads a shipment's JSON, and checks it against the fields of a form.
import big { Integer }
import json
import unicode
import ./amounts
import ./cells
import ./fields { Field }
import ./form { Column, Form }
import ./named
import ./wrap { Passage }

pub type Value =
  | blank
  | text(Text, codes: List<named.Code>)
  | codes(List<Text>)
  | number(amount: Integer, places: u8)

// `details` fill the boxes outside the item area. An item has a value for each of the form's
// columns.
pub data Shipment { details: Map<Text, Value>, items: List<List<Value>> }

// Why a shipment can't be printed on a form. `place` names the value, as in "item 3, tariff".
pub data Refusal { place: Text, problem: Text }

fn whole_number(number: Int) -> Value { :number(Integer.from_int(number), 0) }

pub fn Value.passage(self) -> Passage {
  // Only text is ever wrapped.
  claim self is :text(_, _) or result.is_verbatim
  claim result.heading_size == 0
  claim if self is :blank { result.text.is_empty() }
  claim if self is :text(_, codes) { result.has_as_codes(codes) }
  claim if self is :codes(codes) { result.text == codes.join("\n") }
  claim if self is :number(amount, places) {
    result.is_one_line() and amounts.means(result.text.bytes, amount.value(), places)
  }

  match self {
    :blank => wrap.verbatim("")
    :text(text, codes) => wrap.prose(text, codes)
    :codes(codes) => wrap.verbatim(codes.join("\n"))
    :number(amount, places) => wrap.verbatim(amounts.format(amount, places))
  }
}

pub fn Shipment.detail(self, field: Field) -> read Value {
  @details.get(field.name) else panic("a shipment has a value for each field of its form")
}

// Each item's figure in a column of numbers. One that was left blank adds nothing.
pub fn Shipment.figures(self, column: Size) -> List<Integer> {
  claim result.size == @items.size
  claim every at, item in @items { result[at].value() == figure_in(item, column) }

  @items.map(item => match item[column] {
    :number(amount, _) => amount
    :blank => Integer.from_int(0)
    :text(_, _) | :codes(_) => panic("a form only totals columns of numbers")
  })
}

pub spec fn figure_in(item: [Value], column: Int) -> Int {
  if item.get(column) is some(:number(amount, _)) { amount.value() } else { 0 }
}

// Each item has its number, and a value of the right kind for each of the form's other columns.
pub spec fn Shipment.is_for(self, form: Form) -> Bool {
  every index, item in @items { is_row_of(item, index + 1, form.columns) }
}

pub spec fn is_row_of(item: [Value], number: Int, columns: [Column]) -> Bool {
  item.size == columns.size and every at, column in columns {
    if column is :field(field) {
      item[at].suits(field)
    } else {
      item[at] is :number(amount, 0) and amount.value() == number
    }
  }
}

// A code is never taken for text, and a figure has its field's decimal places, as its totals do.
pub spec fn Value.suits(self, field: Field) -> Bool {
  match self {
    :blank => field.is_optional
    :text(_, _) => field.kind is :text
    :codes(_) => field.kind is :code
    :number(_, places) => field.kind == :number(places)
  }
}

pub fn read(text: Str, form: Form) -> Shipment {
  claim if succeeds { result.is_for(form) }

  document = json.parse(text) catch error { fail Refusal { place: "shipment", problem: "{error}" } }
  if json.has_lone_surrogate(text) {
    fail Refusal { place: "shipment", problem: `a \u escape is only half of a character` }
  }

  root = document.root()
  detail_fields = form.detail_fields()
  check_names(root, "shipment", detail_fields.map(field => field.name) + ["items"])

  var details = Map<Text, Value>()
  for field in detail_fields { details[field.name] = read_value(root, field, field.name) }

  nodes = root.at("items").as_list()
    else fail Refusal { place: "items", problem: "expected a list" }
  item_names = form.item_fields().map(field => field.name)
  var items = List<List<Value>>()
  for node in nodes {
    number = items.size + 1
    check_names(node, "item {number}", item_names)
    items.push(read_item(node, number, form.columns))
  }

  Shipment { details, items }
}

fn read_item(node: json.Node, number: Int, columns: [Column]) -> List<Value> {
  claim if succeeds { is_row_of(result, number, columns) }

  var item = List<Value>()
  for column in columns {
    item.push(match column {
      :item_number => whole_number(number)
      :field(field) => read_value(node, field, "item {number}, {field.name}")
    })
  }

  item
}

// A name that has no box may be a misspelling, and skipping it would leave its value off the paper.
fn check_names(object: json.Node, place: Str, names: [Text]) {
  members = object.as_object() else fail Refusal { place, problem: "expected an object" }
  for member in members {
    if not names.has(member.name) {
      fail Refusal { place, problem: "the form has no box for {json.quote(member.name)} here" }
    }
  }
}

fn read_value(object: json.Node, field: Field, place: Str) -> Value {
  claim if succeeds { result.suits(field) }

  given = object.at(field.name)
  names_codes = field.kind is :text and given.as_object() is not none
  codes = if names_codes { read_named_codes(given, place) } else { List<named.Code>() }
  node = if names_codes { given.at("text") } else { given }
  if is_blank(node) {
    if field.is_optional { return :blank }
    fail Refusal { place, problem: "a value is needed" }
  }

  match field.kind {
    :text => :text(read_text(node, place), codes)
    :code => :codes(read_codes(node, place))
    :number(places) => :number(read_amount(node, places, place), places)
  }
}

fn is_blank(node: json.Node) -> Bool {
  match node.value() {
    :missing | :null => true
    :text(text) => unicode.trim(text).is_empty()
    :list(items) => items.count() == 0
    :bool(_) | :number(_) | :object(_) | :raw => false
  }
}

fn read_text(node: json.Node, place: Str) -> Text {
  text = node.as_text() else fail Refusal { place, problem: "expected text in quotes" }
  for word in wrap.split_words(text) { check_printable(word, place) }
  text
}

// Checks an object such as {"text": "Paint, UN 1263", "codes": ["UN 1263"]}, and returns its codes.
fn read_named_codes(object: json.Node, place: Str) -> List<named.Code> {
  object.deny_unknown_names(["text", "codes"]) catch _ {
    fail Refusal { place, problem: `expected only "text" and "codes"` }
  }

  text = object.at("text").as_text()
    else fail Refusal { place, problem: `expected "text", in quotes` }
  nodes = object.at("codes").as_list()
    else fail Refusal { place, problem: `expected "codes", as a list` }
  codes = nodes.map(node => read_named_code(node, place))
  if named.first_missing(wrap.tidy(text), codes) is some(code) {
    fail Refusal { place, problem: "the code {json.quote(code)} isn't in the text" }
  }

  codes
}

fn read_named_code(node: json.Node, place: Str) -> named.Code {
  code = read_quoted_code(node, place)
  if code.has('\n') {
    fail Refusal { place, problem: "the code {json.quote(code)} has a line break" }
  }

  named.Code(wrap.tidy_line(code))
}

fn read_codes(node: json.Node, place: Str) -> List<Text> {
  nodes = node.as_list() else return [read_code(node, place)]
  nodes.map(code => read_code(code, place))
}

fn read_code(node: json.Node, place: Str) -> Text {
  trimmed = unicode.trim(read_quoted_code(node, place))
  check_printable(trimmed, place)
  trimmed
}

// A code that arrives as a JSON number may already have lost its leading zeros, so it's refused.
fn read_quoted_code(node: json.Node, place: Str) -> Text {
  code = node.as_text() else fail Refusal { place, problem: "expected a code in quotes" }
  if is_blank(node) { fail Refusal { place, problem: "one of the codes is blank" } }
  code
}

fn read_amount(node: json.Node, places: u8, place: Str) -> Integer {
  :number(written) | :text(written) = node.value()
    else fail Refusal { place, problem: "expected a number" }
  amounts.read(written, places) else {
    limit = Int(places).with_noun("decimal place", "decimal places")
    fail Refusal {
      place,
      problem: "{json.quote(written)} isn't a plain number with at most {limit}",
    }
  }
}

fn check_printable(text: Str, place: Str) {
  if cells.find_unprintable(text) is some(char) {
    fail Refusal { place, problem: "the character {char} can't be printed" }
  }
}
