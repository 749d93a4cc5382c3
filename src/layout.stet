// Numbers a build's plugs and slots, so that the search can work without comparing names.
import ./parts { Label }
import ./pieces { Piece }

// In both, `piece` is a position in the build, and `index` is one in that part's description.
pub data PlugAt { piece: Size, index: Size, connector: Size }
pub data SlotAt { piece: Size, index: Size }

pub data Layout {
  plugs: List<PlugAt> = [],
  slots: List<SlotAt> = [],
  // For each connector, the slots that accept it.
  accepting: List<List<Size>> = [],
}

pub fn of(build: [Piece]) -> Layout {
  var layout = Layout {}, connectors = Map<Label, Size>()
  for at, piece in build {
    for index, plug in piece.part.plugs {
      unused = connectors.size
      connector = connectors.get_or_insert(plug.connector, unused)
      layout.plugs.push(PlugAt { piece: at, index, connector })
    }
  }

  layout.accepting = List.filled(connectors.size, List<Size>())
  for at, piece in build {
    for index, slot in piece.part.slots {
      for name in slot.accepts {
        if connectors.get(name) is some(connector) {
          layout.accepting[connector].push(layout.slots.size)
        }
      }

      layout.slots.push(SlotAt { piece: at, index })
    }
  }

  layout
}

pub fn Layout.slots_for(self, plug: Size) -> [Size] { @accepting[@plugs[plug].connector] }
