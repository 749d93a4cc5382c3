import ./samples { catalog_of, part }
import ./pieces { PieceId }

fn shortfalls_of(descriptions: [Str], part_ids: List<Int>) -> List<Shortfall> {
  build = pieces.of(catalog_of(descriptions), part_ids)
  resource_shortfalls(build) + clearance_shortfalls(build)
}

test "cards that each have enough power can overdraw it together" {
  parts = [part(`"provides":{"watts":500}`), part(`"consumes":{"watts":250}`)]
  expect shortfalls_of(parts, [0, 1, 1]) == []
  expect shortfalls_of(parts, [1, 0, 1, 1])
    == [:resource(Overdrawn { name: "watts", needed: 750, available: 500 })]
  expect shortfalls_of(parts, [1, 0, 1, 1, 0]) == []
  expect shortfalls_of(parts, [1])
    == [:resource(Overdrawn { name: "watts", needed: 250, available: 0 })]
}

test "a card and a radiator each fit the case, but not together" {
  parts = [
    part(`"allows":{"length":330}`),
    part(`"measures":{"length":300}`),
    part(`"narrows":{"length":30}`),
    part(`"allows":{"length":299}`),
  ]
  card = PieceId { part_id: 1, number: 1 }
  expect shortfalls_of(parts, [0, 1, 2]) == [] and shortfalls_of(parts, [1, 2, 2]) == []
  expect shortfalls_of(parts, [0, 1, 2, 2])
    == [:clearance(TooLarge { piece: card, name: "length", needed: 300, available: 270 })]

  // The tightest limit counts, and limits don't add up.
  expect shortfalls_of(parts, [0, 1, 3])
    == [:clearance(TooLarge { piece: card, name: "length", needed: 300, available: 299 })]
}

test "a piece is in the way of its twin, but not of itself" {
  parts = [part(`"allows":{"depth":300}`), part(`"measures":{"depth":200},"narrows":{"depth":200}`)]
  expect shortfalls_of(parts, [0, 1]) == []
  expect shortfalls_of(parts, [0, 1, 1]).size == 2
}
