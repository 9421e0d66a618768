// A value that overflows a box outside the item area is printed in full as a note, after the items.
import unicode
import ./fields { Field }
import ./flow { Entry }
import ./form { Form, Template }
import ./sheet { Rect }
import ./shipment { Shipment }
import ./wrap { Passage }

pub fn overflows(passage: Passage, box: Rect) -> Bool {
  passage.excerpt(0, box.width, box.height).end < passage.text.size
}

// Lists the fields that need a note. One note serves all of a field's boxes.
pub fn needed(templates: [Template], shipment: Shipment) -> List<Field> {
  var noted = List<Field>()
  for template in templates {
    for slot in template.slots {
      if slot.content is :field(field) and overflows(shipment.detail(field).passage(), slot.rect) {
        noted.push_unique(field)
      }
    }
  }

  noted
}

// A note flows as an item does, with every column blank but the description's.
pub fn entry(number: Int, field: Field, form: Form, shipment: Shipment) -> Entry {
  claim result.passages.size == form.columns.size
  claim every at, passage in result.passages {
    at == form.description_column or passage.text.is_empty()
  }

  // The whole value follows the heading on lines of its own, and is wrapped as it would have been.
  spec value = shipment.detail(field).passage()
  claim result.passages[form.description_column].text.bytes.ends_with(['\n'] + value.text.bytes)
  claim result.passages[form.description_column].is_verbatim == value.is_verbatim
  claim result.passages[form.description_column].ends_with_codes_of(value)

  column = form.description_column
  body = shipment.detail(field).passage()
  width = min(form.first.columns[column].width, form.continuation.columns[column].width)
  heading = heading_lines(number, field, width).join("\n")

  var passages = List.filled(form.columns.size, wrap.verbatim(""))
  passages[column] = body.under(heading)
  Entry { passages }
}

// The heading is wrapped here, because a passage of codes won't be. A name that looks like a code
// can't be cut, so it's left out if it's too wide.
fn heading_lines(number: Int, field: Field, width: Size) -> List<Text> {
  named = wrap_all("Note {number} ({field.name}):", width)
  if named.all(line => unicode.display_width(line) <= width) { return named }
  wrap_all("Note {number}:", width)
}

fn wrap_all(text: Str, width: Size) -> List<Text> {
  wrap.prose(text).excerpt(0, width, Size.largest()).lines
}
