// A lemma about which parts are whose.
part of flow

proof fn parts_of_next_entry(parts: [Part], placed: [Part], index: Int, other: Int) {
  require every part in parts { part.entry < index }
  require every part in placed { part.entry == index }
  claim parts_of(parts + placed, other)
    == if other == index { placed } else { parts_of(parts, other) }
}
