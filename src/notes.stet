// A value that overflows a box outside the item area is printed in full as a note, after the items.
import unicode
import ./fields { Field }
import ./flow { Entry }
import ./form { Form, Template }
import ./sheet { Rect }
import ./shipment { Shipment }
import ./wrap { Passage }

pub fn overflows(passage: Passage, box: Rect) -> Bool {
  passage.excerpt(0, box.width, box.height).end < passage.text.size
}

// Lists the fields that need a note. One note serves all of a field's boxes.
pub fn needed(templates: [Template], shipment: Shipment) -> List<Field> {
  var noted = List<Field>()
  for template in templates {
    for slot in template.slots {
      if slot.content is :field(field) and overflows(shipment.detail(field).passage(), slot.rect) {
        noted.push_unique(field)
      }
    }
  }

  noted
}

// A note flows as an item does, with every column blank but the description's.
pub fn entry(number: Int, field: Field, form: Form, shipment: Shipment) -> Entry {
  claim result.passages.size == form.columns.size
  claim every at, passage in result.passages {
    at == form.description_column or passage.text.is_empty()
  }

  // The whole value follows the heading on lines of its own, and is wrapped as it would have been.
  spec value = shipment.detail(field).passage()
  claim result.passages[form.description_column].text.bytes.ends_with(['\n'] + value.text.bytes)
  claim result.passages[form.description_column].heading_size
    == result.passages[form.description_column].text.size - value.text.size
  claim result.passages[form.description_column].is_verbatim == value.is_verbatim
  claim result.passages[form.description_column].ends_with_codes_of(value)

  column = form.description_column
  body = shipment.detail(field).passage()
  narrowest = min(form.first.columns[column].width, form.continuation.columns[column].width)

  var passages = List.filled(form.columns.size, wrap.verbatim(""))
  passages[column] = body.under(heading(number, field, narrowest))
  Entry { passages }
}

// A name that looks like a code can't be cut, so it's left out if it's too wide for either page.
fn heading(number: Int, field: Field, narrowest: Size) -> Text {
  named = "Note {number} ({field.name}):"
  lines = wrap.prose(named).excerpt(0, narrowest, Size.largest()).lines
  if lines.all(line => unicode.display_width(line) <= narrowest) { named } else { "Note {number}:" }
}
