// Lets a scene enter a catalog, and then put builds together by the names of its parts.
import json
import server/scenarios { TestClient }
import /src/main { add_checklist, add_part, add_user, checklist_json, save_build, with_server }

// A catalog whose parts go by their names, and the checklist that its builds have, if any.
pub data Shop { part_ids: Map<Text, Int>, checklist_id: Int? }

// It enters the parts in order. The scene is also given a customer, and one of the support staff.
pub fn with_shop(descriptions: [Str], needs: Str? = none, scene: fn(Shop, TestClient, TestClient)) {
  with_server(() => {
    var shop = Shop { part_ids: Map(), checklist_id: none }
    for description in descriptions { shop.part_ids[name_of(description)] = add_part(description) }
    if needs is some(counts) { shop.checklist_id = add_checklist(checklist_json(counts)) }
    expect shop.part_ids.size == descriptions.size
    scene(shop, add_user("ann"), add_user("sue", "support"))
  })
}

pub fn Shop.id(self, name: Str) -> Int { @part_ids.get(name) else panic("it's a part's name") }

pub fn Shop.ids(self, names: [Str]) -> List<Int> { names.map(name => @id(name)) }

// Returns the build's path.
pub fn Shop.save(self, owner: TestClient, names: [Str]) -> Text {
  save_build(owner, @ids(names), checklist_id: @checklist_id)
}

// Each name is repeated by its count.
pub fn copies(counts: [(Str, Int)]) -> List<Str> {
  counts.flat_map(((name, count)) => List.filled(count, name))
}

fn name_of(description: Str) -> Text { json.parse(description).at("name").text() }

pub fn described(descriptions: [Str], name: Str) -> Str {
  descriptions.first_where(it => name_of(it) == name) else panic("it's a part's name")
}
