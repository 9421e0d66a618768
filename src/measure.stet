// Lists a form's boxes, so that a clerk can compare them with the paper.
import unicode
import ./form { Form }
import ./sheet { Rect }

pub fn report(form: Form) -> Text {
  var rows: List<List<Text>> = [["PAGE", "BOX", "ROW", "COLUMN", "WIDTH", "HEIGHT"]]
  for page, title in ["first", "continuation"] {
    template = form.template(page)
    for slot in template.slots { rows.push(describe(title, slot.name, slot.rect)) }
    for at, column in form.columns {
      stack = template.columns[at]
      rect = Rect { ..stack.boxes[0], height: stack.lines() }
      rows.push(describe(title, "{column.name()} (each item)", rect))
    }
  }

  unicode.format_table(rows, [:left, :left, :right, :right, :right, :right])
}

fn describe(page: Str, name: Str, rect: Rect) -> List<Text> {
  [page, name, "{rect.top + 1}", "{rect.left + 1}", "{rect.width}", "{rect.height}"]
}
