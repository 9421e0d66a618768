// Fills a table that carries a total from page to page.
import ./helpers { filled, previews }
import ./samples { weighed_form }
import ./shipment { Refusal }

const totaled_form = """
  @text goods
  @number kg 1 optional
  @first
  @items
  [goods][kg   ]

  @end
  Out    [kg.cf] of [kg.total]
  @continuation
  In     [kg.bf]
  @items
  [goods][kg   ]


  @end
  Out    [kg.cf]
  """

test "totals are carried, and a split item counts once, on its first page" {
  shipment = `{"items": [{"goods": "Tea", "kg": 0.1}, {"goods": "a\nb\nc\nd", "kg": 0.2}, `
    + `{"goods": "Tare", "kg": -1}, {"goods": "Sample"}]}`
  expect previews(filled(totaled_form, shipment)) == """
    Tea        0.1

    Out        0.1 of       -0.7
    In         0.1
    a          0.2
    b
    >p.3
    Out        0.3
    In         0.3
    <p.2
    c
    d
    Out        0.3
    In         0.3
    Tare      -1.0
    Sample

    Out       -0.7
    """
}

test "totals are carried onto a sheet that has no items" {
  form = "@code seal\n{totaled_form} [seal]"
  shipment = `{"seal": "S-1", "items": [{"goods": "Tea", "kg": 2}]}`
  expect filled(form, shipment).map(page => page.preview) == [
    "Tea        2.0\n\nOut        2.0 of        2.0\n",
    "In         2.0\n\n\n\nOut        2.0 S-1\n",
  ]
}

test "a total that outgrows its box is refused" {
  shipment = `{"items": [{"goods": "a", "kg": 99999.9}, {"goods": "b", "kg": 0.1}]}`
  expect filled(totaled_form, shipment) fails Refusal { place: "kg.cf", .. }
}

test "a column that's all blank totals as zero" {
  expect previews(filled(weighed_form, `{"items": [{"goods": "Tea"}]}`)) == "Tea\n\nNet      0.000"
}
