// The declarations at the top of a form, which say what kind of value each name stands for.
import unicode
import ./drawing { Line }
import ./sheet { Align }

pub type Kind = text | code | number(places: u8)
pub data Field { name: Text, kind: Kind, is_optional: Bool }

pub fn Field.align(self) -> Align {
  match @kind {
    :text | :code => :left
    :number(_) => :right
  }
}

// The program fills boxes with these names by itself.
const reserved_names: List<Text> = ["item", "items", "page", "pages"]

pub fn read(lines: [Line]) -> Map<Text, Field> {
  claim if succeeds { are_keyed_by_name(result) }

  var fields = Map<Text, Field>()
  for line in lines {
    if line.text.is_blank() or line.text.starts_with("#") { continue }
    field = read_declaration(line)
    if fields.has(field.name) { fail line.error("{field.name} is declared twice") }
    fields[field.name] = field
  }

  fields
}

pub spec fn are_keyed_by_name(fields: Map<Text, Field>) -> Bool {
  every name, field in fields { field.name == name }
}

fn read_declaration(line: Line) -> Field {
  var words = line.text.words().list()
  is_optional = words.last() == "optional"
  if is_optional { _ = words.pop() }

  kind: Kind = match words {
    ["@text", _] => :text
    ["@code", _] => :code
    ["@number", _, digits] =>
      :number(read_places(digits) else fail line.error("a number has from 0 to 255 decimal places"))
    else => fail line.error("expected @text NAME, @code NAME, @number NAME PLACES or @first")
  }

  name = words[1]
  if reserved_names.has(name) { fail line.error("the name {name} is built in") }
  if not name.chars.all(is_name_char) {
    fail line.error("a name can only have letters, digits, - and _")
  }

  Field { name, kind, is_optional }
}

fn read_places(digits: Str) -> u8? { u8.of(try digits.to_u64()) }

fn is_name_char(char: Char) -> Bool { unicode.is_letter(char) or char is '0'..='9' | '-' | '_' }
