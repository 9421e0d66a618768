{
  "reference": "27NL000396000417A5",
  "consignor": "Müller Feinmechanik GmbH\nHafenstraße 12\n20457 Hamburg, Germany",
  "consignee": "Pennine Pumps Ltd\nUnit 4, Canal Wharf\nLeeds LS11 5PS\nUnited Kingdom",
  "containers": ["MSKU 9070323", "TGHU 4102876"],
  "remarks": "Keep dry. Delivery by appointment only.",
  "items": [
    {
      "description": "Hexagon bolts of stainless steel, part M8x40-A2/70",
      "tariff": "7318 15 75", "origin": "DE", "kg": 412.5, "eur": 3890.4
    },
    {
      "description": "Sealing rings of vulcanised rubber, for use with drinking water, in twelve cartons on one pallet",
      "tariff": "4016 93 00", "origin": "IT", "kg": 38.125, "eur": 912.1
    },
    {
      "description": "Centrifugal pumping set, shipped unassembled, comprising a cast iron casing with flanges, a bronze impeller, a drive shaft with bearings, a mechanical seal, a flexible coupling with its guard, a welded base frame, a pressure gauge, two isolating valves, a control cabinet with cables, and the maker's manuals. Serial numbers CP-2026-004417/A and CP-2026-004417/B.",
      "tariff": "8413 70 81", "origin": "DE", "kg": 1260, "eur": 28450
    }
  ]
}
