// A small invented catalog, for tests.
import json
import ./parts { Part }
import ./pieces { Catalog }

// Each part's id is its position.
pub fn catalog_of(descriptions: [Str]) -> Catalog {
  var catalog = Catalog()
  for id, description in descriptions { catalog[id] = Frozen.of(json.decode<Part>(description)) }
  catalog
}

// A part whose name and kind don't matter.
pub fn part(fields: Str) -> Text { `{"name":"Part","kind":"part",` + fields + `}` }
