const form_text = """
  @code ref
  @code seals optional
  @text goods
  @number kg 1
  @first
  [ref] [seals]
  @items
  [item] [goods] [kg]
  @end
  @continuation
  @items
  [item] [goods] [kg]
  @end
  """

const sample = `{"ref": "007 A", "items": [{"goods": "Tea", "kg": 2.5}]}`

fn read_changed(from: Str, to: Str) -> Shipment {
  read(sample.replace(from, to), form.read(form_text))
}

fn refusal(from: Str, to: Str) -> Text {
  _ = read_changed(from, to) catch Refusal(error) { return "{error.place}: {error.problem}" }
  "accepted"
}

test "values are read by their fields' kinds" {
  shipment = read_changed("2.5", each("2.5", `"2.50"`))
  expect shipment.details.get("ref") == :codes(["007 A"])
  expect shipment.items == [[whole_number(1), :text("Tea", []), :number(Integer.from_int(25), 1)]]
  expect read_changed(`"007 A"`, `["A", " B "]`).details.get("ref") == :codes(["A", "B"])
}

test "a code that was pasted with a no-break space after it loses that space" {
  expect read_changed("007 A", "DE\u{a0}").details.get("ref") == :codes(["DE"])
}

test "only an optional field may be blank" {
  blank = each("null", `" "`, "[]")
  expect read_changed(`"items"`, `"seals": ` + blank + `, "items"`).details.get("seals") == :blank
  expect refusal(`"007 A"`, blank) == "ref: a value is needed"
  expect refusal(`, "kg": 2.5`, "") == "item 1, kg: a value is needed"
}

test "a value that would be lost or changed is refused" {
  expect refusal(`"items"`, `"seal": "1", "items"`)
    == `shipment: the form has no box for "seal" here`
  expect refusal(`"kg"`, `"ref"`) == `item 1: the form has no box for "ref" here`
  expect refusal(`"kg"`, `"kg": 1, "kg"`).starts_with("shipment: ")
  expect refusal("2.5", "2.55")
    == `item 1, kg: "2.55" isn't a plain number with at most 1 decimal place`
  expect refusal(`"007 A"`, "7") == "ref: expected a code in quotes"
  expect refusal("007 A", `007\nA`) == "ref: the character U+000A can't be printed"
  expect refusal("007 A", `7\ud800`) == `shipment: a \u escape is only half of a character`
  expect refusal("Tea", `T\u001bea`) == "item 1, goods: the character U+001B can't be printed"
}

test "an invisible character can't stand in for a value" {
  expect refusal("007 A", "\u{3164}") == "ref: the character U+3164 can't be printed"
  for code in 0..=0x10ffff {
    char = Char.of(u32(code)) else continue
    if unicode.is_default_ignorable(char) { expect cells.find_unprintable("{char}") is not none }
  }
}

test "JSON of the wrong shape is refused" {
  expect refusal(sample, "[]") == "shipment: expected an object"
  expect refusal(sample, `{"ref": "A"}`) == "items: expected a list"
  expect refusal("[", "[1, ") == "item 1: expected an object"
  expect refusal(`"Tea"`, "true") == "item 1, goods: expected text in quotes"
  expect refusal("2.5", "[2]") == "item 1, kg: expected a number"
  expect refusal(`"007 A"`, `["A", ""]`) == "ref: one of the codes is blank"
}

test "a text may name its codes, whose spaces are tidied" {
  shipment = read_changed(`"Tea"`, `{"codes": [" UN\u3000 1263\t"], "text": "Paint UN  1263"}`)
  expect shipment.items[0][1] == :text("Paint UN  1263", ["UN 1263"])
  expect read_changed(`"Tea"`, `{"text": "Tea", "codes": []}`).items[0][1] == :text("Tea", [])
}

fn refusal_of_codes(text: Str, codes: Str) -> Text {
  refusal(`"Tea"`, "\{\"text\": {json.quote(text)}, \"codes\": [{codes}]}")
}

test "a named code has to be in its text, exactly and on one line" {
  code = each("UN 1236", "un 1263", "UN1263", "UN\u{a0}1263", "Paint UN", "Paint UN 1263 in drums")
  expect refusal_of_codes("Paint\nUN 1263", `"UN", ` + json.quote(code))
    == "item 1, goods: the code {json.quote(code)} isn't in the text"
}

test "a named code can't be blank, have a line break or be a number" {
  expect refusal_of_codes("a\u{a0}b", each(`""`, `" "`, `"\u00a0"`))
    == "item 1, goods: one of the codes is blank"
  code = json.quote(each("UN\n1263", "UN\r\n1263", "1263\n"))
  expect refusal_of_codes("UN 1263\nUN\n1263\na", code)
    == "item 1, goods: the code {code} has a line break"
  expect refusal_of_codes("UN 1263", "1263") == "item 1, goods: expected a code in quotes"
}

test "a text with named codes is checked as any other is" {
  expect refusal_of_codes(" ", "") == "item 1, goods: a value is needed"
  expect refusal_of_codes("", `"a"`) == `item 1, goods: the code "a" isn't in the text`
  expect refusal_of_codes("a\u{1b}", `"a"`)
    == "item 1, goods: the character U+001B can't be printed"
}

test "only a text can be an object, and that has just its text and its codes" {
  expect refusal(`"Tea"`, each("\{}", `{"codes": []}`, `{"text": null, "codes": []}`))
    == `item 1, goods: expected "text", in quotes`
  expect refusal(`"Tea"`, each(`{"text": "Tea"}`, `{"text": "Tea", "codes": "Tea"}`))
    == `item 1, goods: expected "codes", as a list`
  expect refusal(`"Tea"`, `{"text": "Tea", "codes": [], "code": []}`)
    == `item 1, goods: expected only "text" and "codes"`
  expect refusal(`"007 A"`, `{"text": "A", "codes": []}`) == "ref: expected a code in quotes"
}
