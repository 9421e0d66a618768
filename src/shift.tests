import ./fill { Page }
import ./helpers { filled }
import ./samples { Consignment, Shape }
import ./shipment { Refusal }

// The continuation page's goods are higher than the first's, and further left.
const uneven_form = """
  @number kg 0 optional
  @text goods
  @first
  [kg  ]

  @items
      [goods]
  @end
  @continuation
  --
  @items
    [goods]
  |        |
  @end
  """

fn prints(shipment: Str, shift: Shift) -> List<Text> {
  filled(uneven_form, shipment, shift).map(page => page.print)
}

const two_teas = `{"items": [{"goods": "Tea"}, {"goods": "绿茶"}]}`

test "blank rows get no spaces" {
  expect prints(two_teas, Shift { right: 1, down: 1 }) == ["\n\n\n     Tea\n", "\n\n   绿茶\n\n"]
}

test "the print can reach the edges, but can't cross them on any page" {
  expect prints(two_teas, Shift { right: -2, down: -1 }) == ["\n  Tea\n", "绿茶\n\n"]
  expect prints(two_teas, Shift { right: -3, down: -1 }) fails Refusal {
    place: "page 2, row 2, column 3",
    problem: "--left 3 would move what's printed here off the page",
  }

  expect prints(two_teas, Shift { right: each(-2, 0, 2), down: -2 }) fails Refusal {
    place: "page 2, row 2, column 3",
    problem: "--up 2 would move what's printed here off the page",
  }
}

test "a box's blank part can leave the page, but a figure's sign can't" {
  expect prints(`{"kg": 12, "items": []}`, Shift { right: -4 }) == ["12\n\n\n"]
  expect prints(`{"kg": -12, "items": []}`, Shift { right: -4 }) fails Refusal {
    place: "page 1, row 1, column 4",
    ..,
  }
}

test "a page with nothing to print can lose all of its rows" {
  expect prints(`{"items": []}`, Shift { down: -2 }) == ["\n"]
  expect prints(`{"items": []}`, Shift { right: -99, down: each(-3, -4, -99) }) == [""]
}

// A slow model, which moves a page's text a step at a time. It's none if a character would be lost.
fn nudged(print: Str, shift: Shift) -> Text? {
  var rows: List<Text> = print.lines().map(row => "{row}")
  for _ in 0..shift.down { rows.insert(0, "") }
  for _ in shift.down..0 {
    if not rows.is_empty() and rows.remove(0) != "" { return none }
  }

  for edit row in rows {
    if row.is_empty() { continue }
    for _ in 0..shift.right { row.insert(0, " ") }
    for _ in shift.right..0 { row = try row.strip_prefix(" ") }
  }

  rows.map(row => "{row}\n").join("")
}

fn check_against_model(form: Str, shipment: Str, shift: Shift) {
  var expected = List<Page>()
  for page in filled(form, shipment) {
    print = nudged(page.print, shift) else {
      expect filled(form, shipment, shift) fails Refusal { .. }
      return
    }

    expected.push(Page { preview: page.preview, print })
  }

  expect filled(form, shipment, shift) == expected
}

// The generated forms' ink starts within this distance of the edges.
type Nudge = Int where -6 <= it <= 6

test "every page moves as the model says, and no preview changes" (
  shape: Shape,
  consignment: Consignment,
  right: Nudge,
  down: Nudge,
  far: Shift,
) {
  form = samples.draw_form(shape)
    .replace("@first\n", "@first\nTitle\n\n\n\n")
    .replace("@continuation\n", "@continuation\nTitle\n\n\n")
  shipment = samples.write_shipment(consignment, shape.kg_places)
  check_against_model(form, shipment, Shift { right, down })
  check_against_model(form, shipment, far)
}

test "blocks move as tables do" {
  shipment = `{"items": [{"goods": "Tea", "kg": 5}, {"goods": "a\nb\nc\nd\ne", "kg": 7}]}`
  form = samples.block_form.replace("@continuation\n", "@continuation\nTitle\n")
  check_against_model(form, shipment, Shift { right: each(-2..3), down: each(-2..3) })
}
