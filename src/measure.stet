// Lists a form's boxes, so that a clerk can compare them with the paper.
import unicode
import ./form { Form, Template }
import ./sheet { Rect }

pub fn report(form: Form) -> Text {
  var rows: List<List<Text>> = [["PAGE", "BOX", "ROW", "COLUMN", "WIDTH", "HEIGHT"]]
  for page, title in ["first", "continuation"] {
    template = form.template(page)
    for slot in template.slots { rows.push(describe(title, slot.name, slot.rect)) }
    boxes = if form.is_table { list_columns(form, template) } else { list_blocks(form, template) }
    for (name, rect) in boxes { rows.push(describe(title, name, rect)) }
  }

  unicode.format_table(rows, [:left, :left, :right, :right, :right, :right])
}

fn list_columns(form: Form, template: Template) -> List<(Text, Rect)> {
  List.filled_by(form.columns.size, at => {
    stack = template.columns[at]
    ("{form.columns[at].name()} (each item)", Rect { ..stack.boxes[0], height: stack.lines() })
  })
}

// The blocks stand one below another, so sorting by row keeps each one's boxes together.
fn list_blocks(form: Form, template: Template) -> List<(Text, Rect)> {
  var boxes = List<(Text, Rect)>()
  for at, column in form.columns {
    for block, rect in template.columns[at].boxes {
      boxes.push(("{column.name()} (block {block + 1})", rect))
    }
  }

  boxes.sort_by(((_, rect)) => (rect.top, rect.left))
  boxes
}

fn describe(page: Str, name: Str, rect: Rect) -> List<Text> {
  [page, name, "{rect.top + 1}", "{rect.left + 1}", "{rect.width}", "{rect.height}"]
}
