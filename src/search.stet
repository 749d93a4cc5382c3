// Finds slots for a build's plugs.
//
// The plugs are taken in order, and each is seated if there's any way at all to seat it along with
// those that already are, which may have to move.
//
// That would be bipartite matching, which augmenting paths solve, but for two kinds of clash: a
// slot may disable another, and pieces mustn't plug into each other in a loop, as two splitters
// could to make power from nothing. So the search matches plugs to slots regardless, and looks for
// a clash in the result. If there's one, it tries each way of banning that clash, and matches
// again. Every proper seating obeys one of those bans, so none is missed.
import graph { Graph }
import ./bits { Bits }
import ./layout { Layout }

// That can take exponential time, so it gives up after this many steps. It counts steps and not
// seconds, so that a build gets the same answer on any machine.
pub const max_steps = 50_000_000

pub data TooComplex {}

// Returns each plug's slot, or none for one that can't be seated.
pub fn seat_plugs(layout: Layout, steps: Int = max_steps) -> List<Size?> {
  var search = Search {
    layout,
    seats: List.filled(layout.plugs.size, none),
    holders: List.filled(layout.slots.size, none),
    steps_left: steps,
  }

  // Once a plug is refused, so are its piece's others with that connector.
  var refused = Set<(Int, Int)>()
  for number, plug in layout.plugs {
    need: (Int, Int) = (plug.piece, plug.connector)
    if not refused.has(need) and not search.try_adding(number) { refused.add(need) }
  }

  search.seats
}

type Search {
  layout: read Layout,
  wanted: List<Size> = [],  // the plugs that have to be seated
  seats: List<Size?>,       // each plug's slot
  holders: List<Size?>,     // for each group of slots, the plug that it serves
  steps_left: Int,
}

// What one branch of the search has ruled out.
type Bans {
  slots: List<Bits>,  // for each piece, its slots that can't be used
  hosts: List<Bits>,  // for each piece, those that it can't plug into
}

fn Bans.with_slots(self, piece: Size, slots: Bits) -> Bans {
  var bans = self
  bans.slots[piece].add_all(slots)
  bans
}

fn Bans.with_hosts(self, piece: Size, hosts: Bits) -> Bans {
  var bans = self
  bans.hosts[piece].add_all(hosts)
  bans
}

fn Search.try_adding(edit self, plug: Size) -> Bool {
  (seats, holders) = (copy @seats, copy @holders)
  @wanted.push(plug)
  bans = Bans { slots: List.filled(@layout.piece_count, bits.empty()), hosts: @layout.barred_hosts }
  if @settle(bans) { return true }
  _ = @wanted.pop()
  @seats = seats
  @holders = holders
  false
}

// Seats all of the wanted plugs with no clash, or returns false if `bans` leave no way to.
// allow(may-not-terminate): each level bans another slot or host, and a build has only so many.
fn Search.settle(edit self, bans: Bans) -> Bool {
  @spend(@seats.size + @layout.piece_count)
  if not @match_wanted(bans) { return false }
  ways_out = @ways_out_of_rivalry(bans) else @ways_out_of_loop(bans) else return true
  for stricter in ways_out {
    if @settle(stricter) { return true }
  }

  false
}

// If a slot is in use along with a rival, then either it goes unused, or all of its rivals do.
// Taking the slot with the most rivals settles the most at once.
fn Search.ways_out_of_rivalry(self, bans: Bans) -> List<Bans>? {
  in_use = @layout.slots_in_use(@seats)
  clashing = @seats.filter_map(seat => {
    slot = @layout.slots[try seat]
    if slot.is_disabled(in_use) { slot } else { none }
  })

  slot = try clashing.max_by(each => each.rivals.size())
  [bans.with_slots(slot.piece, bits.only(slot.index)), bans.with_slots(slot.piece, slot.rivals)]
}

// If some pieces form a loop, then one of them has to plug into none of the others.
fn Search.ways_out_of_loop(edit self, bans: Bans) -> List<Bans>? {
  looped = try @find_loop()
  if not @can_all_be_fed(bans) { return [] }
  var members = bits.empty()
  for piece in looped { members.add(piece) }
  looped.map(piece => bans.with_hosts(piece, members))
}

// Whether the pieces could be put in an order in which each only needs those before it, if slots
// never ran out. Without this, splitters that nothing feeds would be tried in every order.
fn Search.can_all_be_fed(edit self, bans: Bans) -> Bool {
  var fed = bits.empty()
  loop {
    @spend(@wanted.size + @layout.piece_count)
    var starved = bits.empty()
    for number in @wanted {
      plug = @layout.plugs[number]
      hosts = @layout.offering[plug.connector].without(bans.hosts[plug.piece])
      if not hosts.overlaps(fed) { starved.add(plug.piece) }
    }

    if starved.size() == 0 { return true }
    if starved.size() + fed.size() == @layout.piece_count { return false }  // No more can be fed.
    for piece in 0..@layout.piece_count {
      if not starved.has(piece) { fed.add(piece) }
    }
  }
}

fn Search.find_loop(self) -> List<Size>? {
  var edges = List<(Int, Int)>()
  for plug, seat in @seats {
    if seat is some(slot) {
      edges.push((@layout.plugs[plug].piece, @layout.slots[slot].piece))
    }
  }

  plugged_into = Graph.from_edges(@layout.piece_count, edges) else panic("edges join pieces")
  _ = plugged_into.reverse_toposort() catch cycle { return cycle.nodes.map(piece => Size(piece)) }
  none
}

// Gives each wanted plug its own group of slots, within the bans. Those that already have one start
// there.
fn Search.match_wanted(edit self, bans: Bans) -> Bool {
  for plug in @wanted {
    if @seats[plug] is some(slot) and not @may_use(plug, slot, bans) {
      @seats[plug] = none
      @holders[@group_of(slot)] = none
    }
  }

  unseated = @wanted.filter(plug => @seats[plug] is none)
  for plug in unseated {
    var tried = List.filled(@holders.size, false)
    if not @seat(plug, bans, edit tried) { return false }
  }

  true
}

// Gives the plug a free slot, or else one whose holder can move. If it can't, nothing changes.
// allow(may-not-terminate): each level marks another occupied group as tried.
fn Search.seat(edit self, plug: Size, bans: Bans, edit tried: List<Bool>) -> Bool {
  layout = @layout
  @spend(layout.slots_for(plug).size)
  for slot in layout.slots_for(plug) {
    if @holders[@group_of(slot)] is none and @may_use(plug, slot, bans) {
      @put(plug, slot)
      return true
    }
  }

  for slot in layout.slots_for(plug) {
    group = @group_of(slot)
    holder = @holders[group] else continue
    if tried[group] or not @may_use(plug, slot, bans) { continue }
    tried[group] = true
    if @seat(holder, bans, edit tried) {
      @put(plug, slot)
      return true
    }
  }

  false
}

fn Search.may_use(self, plug: Size, slot: Size, bans: Bans) -> Bool {
  at = @layout.slots[slot]
  not bans.hosts[@layout.plugs[plug].piece].has(at.piece) and not bans.slots[at.piece].has(at.index)
}

fn Search.group_of(self, slot: Size) -> Size { @layout.slots[slot].group }

fn Search.put(edit self, plug: Size, slot: Size) {
  @seats[plug] = slot
  @holders[@group_of(slot)] = plug
}

fn Search.spend(edit self, steps: Int) {
  if steps > @steps_left { fail TooComplex {} }
  @steps_left -= steps
}
