// Spoils generated shipments, and checks that a refusal sends the clerk to the value at fault.
import ./helpers { filled }
import ./samples { Consignment, Shape }
import ./shipment { Refusal }

// Names the values that have the word `serial` or the code `spaced`.
fn places_at_fault(consignment: Consignment) -> List<Text> {
  var places = List<Text>()
  if consignment.consignee.has(:serial) { places.push("to") }
  if consignment.remarks.has(:serial) { places.push("rem") }
  if consignment.seals.has(:spaced) { places.push("ids") }
  for at, item in consignment.items {
    if item.goods.has(:serial) { places.push("item {at + 1}, des") }
    if item.marks.has(:serial) { places.push("item {at + 1}, mks") }
    if item.tariffs.has(:spaced) { places.push("item {at + 1}, hs") }
  }

  places
}

test "a code that fits no box is refused under the name of a value that has it" (
  shape: Shape,
  consignment: Consignment,
) {
  too_wide = "7".repeat(25)
  text = samples.write_shipment(consignment, shape.kg_places)
    .replace(samples.Word.serial.text, too_wide)
    .replace(samples.Code.spaced.text, too_wide)
  places = places_at_fault(consignment)
  _ = filled(samples.draw_form(shape), text) catch Refusal(refusal) {
    expect places.has(refusal.place) and refusal.problem.contains(too_wide)
    return
  }

  expect places.is_empty()
}
