// What a part gives a build, less what it takes.
import ./parts { Amounts, Connectors, Label, Plugs }
import ./shortfalls { Shortfall }

pub type Gain = Int where -1_000_000_000 <= it <= 1_000_000_000

// One part's gains. It has 0 in whatever isn't listed.
pub data Gains { connectors: Map<Label, Gain>, resources: Map<Label, Gain> }

// The gains of each of the catalog's parts, by its kind.
pub type Stock = Map<Label, List<Gains>>

// `accepts` has an item for each of the part's slots.
pub fn in_connectors(accepts: [Connectors], plugs: Plugs) -> Map<Label, Gain> {
  claim every name: Label {
    (result.get(name) else 0)
      == accepts.count(slot => slot.has(name)) - plugs.count(plug => plug.connector == name)
  }

  var gains = Map<Label, Gain>()
  for connectors in accepts {
    for at, connector in connectors {
      // A slot may list a connector twice, and is still one slot.
      if not connectors[..at].has(connector) { gains.get_or_insert(connector, 0) += 1 }
    }
  }

  for plug in plugs { gains.get_or_insert(plug.connector, 0) -= 1 }
  gains
}

pub fn in_resources(provides: Amounts, consumes: Amounts) -> Map<Label, Gain> {
  claim every name: Label {
    (result.get(name) else 0) == (provides.get(name) else 0) - (consumes.get(name) else 0)
  }

  var gains = Map<Label, Gain>()
  for name, amount in provides { gains[name] = amount }
  for name, amount in consumes { gains[name] = (provides.get(name) else 0) - amount }
  gains
}

// The gain in whatever the shortfall is short of. No part makes up for a clearance.
pub fn Gains.toward(self, shortfall: Shortfall) -> Gain {
  match shortfall {
    :slot(it) => @connectors.get(it.connector) else 0
    :resource(it) => @resources.get(it.name) else 0
    :clearance(_) => 0
  }
}
