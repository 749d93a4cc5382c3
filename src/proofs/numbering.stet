// What it means for a Layout to stand for a build, as terms for claims. None of this runs.
import ../bits { Bits, Position }
import ../layout { Layout, PlugAt, SlotAt }
import ../parts { Label, Slot }
import ../pieces { Piece }

pub spec fn is_plug(build: [Piece], plug: PlugAt) -> Bool {
  plug.piece < build.size and plug.index < build[plug.piece].part.plugs.size
}

pub spec fn has_plug(plugs: [PlugAt], piece: Int, index: Int) -> Bool {
  any plug in plugs { plug.piece == piece and plug.index == index }
}

// Each of the build's plugs is there once.
pub spec fn lists_plugs(plugs: [PlugAt], build: [Piece]) -> Bool {
  plugs.all(plug => is_plug(build, plug))
    and plugs.all_distinct(plug => (plug.piece, plug.index))
    and every at, piece in build {
      every index in 0..piece.part.plugs.size { has_plug(plugs, at, index) }
    }
}

pub spec fn disables(slots: [Slot], one: Int, other: Int) -> Bool {
  0 <= one < slots.size and 0 <= other < slots.size and slots[one].disables.has(slots[other].name)
}

// It's one of the build's slots, and has the right rivals.
pub spec fn is_slot(build: [Piece], slot: SlotAt) -> Bool {
  slot.piece < build.size
    and slot.index < build[slot.piece].part.slots.size
    and every other: Position {
      slot.rivals.has(other)
        == (disables(build[slot.piece].part.slots, slot.index, other)
          or disables(build[slot.piece].part.slots, other, slot.index))
    }
}

pub spec fn has_slot(slots: [SlotAt], piece: Int, index: Int) -> Bool {
  any slot in slots { slot.piece == piece and slot.index == index }
}

pub spec fn groups_only_rivals(slots: [SlotAt]) -> Bool {
  every i in 0..slots.size {
    every j in 0..i {
      if slots[i].group == slots[j].group {
        slots[i].piece == slots[j].piece and slots[i].rivals.has(slots[j].index)
      }
    }
  }
}

pub spec fn lists_slots(slots: [SlotAt], build: [Piece]) -> Bool {
  slots.all(slot => is_slot(build, slot))
    and groups_only_rivals(slots)
    and every at, piece in build {
      every index in 0..piece.part.slots.size { has_slot(slots, at, index) }
    }
}

pub spec fn accepts(build: [Piece], slot: SlotAt, connector: Label) -> Bool {
  slot.piece < build.size
    and slot.index < build[slot.piece].part.slots.size
    and build[slot.piece].part.slots[slot.index].accepts.has(connector)
}

// The plug is offered just the slots that accept its connector.
pub spec fn offers_what_fits(layout: Layout, build: [Piece], plug: PlugAt) -> Bool {
  is_plug(build, plug)
    and plug.connector < layout.accepting.size
    and plug.connector < layout.offering.size
    and (every number in layout.accepting[plug.connector] {
      number < layout.slots.size and layout.offering[plug.connector].has(layout.slots[number].piece)
    })
    and every number, slot in layout.slots {
      layout.accepting[plug.connector].has(number)
        == accepts(build, slot, build[plug.piece].part.plugs[plug.index].connector)
    }
}

pub spec fn bars_only_copies(barred_hosts: [Bits], build: [Piece]) -> Bool {
  barred_hosts.size == build.size and every at, barred in barred_hosts {
    every host: Position {
      if barred.has(host) {
        at <= host < build.size and build[host].id.part_id == build[at].id.part_id
      }
    }
  }
}

pub spec fn describes(layout: Layout, build: [Piece]) -> Bool {
  layout.piece_count == build.size
    and bars_only_copies(layout.barred_hosts, build)
    and lists_plugs(layout.plugs, build)
    and lists_slots(layout.slots, build)
    and layout.plugs.all(plug => offers_what_fits(layout, build, plug))
}
