// Finds slots for a build's plugs.
//
// The plugs are taken in order, and each is seated if there's any way at all to seat it along with
// those that already are, which may have to move. That's bipartite matching, by augmenting paths.
import ./layout { Layout }

// Returns each plug's slot, or none for one that can't be seated.
pub fn seat_plugs(layout: Layout) -> List<Size?> {
  var search = Search {
    layout,
    seats: List.filled(layout.plugs.size, none),
    holders: List.filled(layout.slots.size, none),
  }

  for plug in 0..layout.plugs.size {
    var tried = Set<Size>()
    _ = search.seat(plug, edit tried)
  }

  search.seats
}

type Search {
  layout: read Layout,
  seats: List<Size?>,    // each plug's slot
  holders: List<Size?>,  // each slot's plug
}

// Gives the plug a free slot, or else one whose holder can move. If it can't, nothing changes.
fn Search.seat(edit self, plug: Size, edit tried: Set<Size>) -> Bool {
  layout = @layout
  for slot in layout.slots_for(plug) {
    if @holders[slot] is none and @may_use(plug, slot) {
      @put(plug, slot)
      return true
    }
  }

  for slot in layout.slots_for(plug) {
    holder = @holders[slot] else continue
    if tried.has(slot) or not @may_use(plug, slot) { continue }
    tried.add(slot)
    if @seat(holder, edit tried) {
      @put(plug, slot)
      return true
    }
  }

  false
}

fn Search.may_use(self, plug: Size, slot: Size) -> Bool {
  @layout.plugs[plug].piece != @layout.slots[slot].piece
}

fn Search.put(edit self, plug: Size, slot: Size) {
  @seats[plug] = slot
  @holders[slot] = plug
}
