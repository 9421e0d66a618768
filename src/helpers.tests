// Fills forms for the tests, and gives their pages in ways that are easy to compare.
import ./fill { Page }
import ./form as forms
import ./shift { Shift }
import ./shipment as shipments

pub fn filled(form_text: Str, shipment_json: Str, shift: Shift = Shift {}) -> List<Page> {
  form = forms.read(form_text)
  fill.pages(form, shipments.read(shipment_json, form), shift)
}

pub fn previews(pages: [Page]) -> Text { pages.map(page => page.preview).join("").trim_end() }

// Gives what's printed on each page, with a slash between lines and single spaces between boxes.
pub fn printed_lines(form_text: Str, shipment_json: Str) -> List<Text> {
  filled(form_text, shipment_json).map(page => {
    lines = page.print.lines().map(line => line.words().list().join(" "))
    lines.filter(line => not line.is_empty()).join(" / ")
  })
}
