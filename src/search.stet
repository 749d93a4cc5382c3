// One search for slots for a build's plugs. src/attempts.stet says which searches a build gets.
//
// Seating plugs would be bipartite matching, which augmenting paths solve, but for two kinds of
// clash: a slot may disable another, and pieces mustn't plug into each other in a loop, as two
// splitters could to make power from nothing. So the search matches plugs to slots regardless, and
// looks for a clash in the result. If there's one, it tries each way of banning that clash, and
// matches again. Every proper seating obeys one of those bans, so none is missed.
import graph { Graph }
import ./bits { Bits, Position }
import ./budget { OutOfSteps }
import ./later_copies
import ./layout { Layout }
import ./ordering
import ./proofs/plans { Plan, Seat }

part proofs/search

// ## The searches

// What a search does about pieces that plug into each other in a loop.
pub type OnLoops =
  | ban_a_few  // It bans each loop that it meets, and stops if there are too many.
  | ban_all    // It bans each loop that it meets.
  | count      // It first looks for an order of the pieces that makes none.

pub data Found {
  seats: List<Size?>,            // each plug's slot, or none for one that's left out
  given_up: List<Size> = [],     // those that were left out because the steps ran out
  is_known_short: Bool = false,  // It's been shown that they can't all be seated.
  is_tangled: Bool = false,      // The search stopped early, having met too many loops.
}

pub fn Found.is_full(self) -> Bool { @seats.all(seat => seat is not none) }

// Each plug in turn is seated if there's any way at all to seat it along with those that already
// are, which may have to move.
pub fn seat_in_turn(layout: Layout, steps: Int, on_loops: OnLoops) -> Found {
  claim result.seats.size == layout.plugs.size
  claim if result.is_known_short { not plans.has_plan(layout) }

  var search = Search(layout, steps, on_loops)
  search.add_in_turn(seating_order(layout))
}

// The same, by counting, and starting from these seats. The plugs that have one may move, but
// aren't left out.
pub fn seat_rest(layout: Layout, seats: [Size?], steps: Int) -> Found {
  claim result.seats.size == layout.plugs.size

  var search = Search(layout, steps, :count)
  for plug, seat in seats {
    invariant every one in search.wanted { one < plug and seats[one] is not none }
    invariant every later in plug..search.seats.size { search.seats[later] is none }

    search.put(plug, seat else continue)
    search.wanted.push(plug)
  }

  search.add_in_turn(seating_order(layout).filter(plug => seats[plug] is none))
}

// What came of trying to seat all of a build's plugs together.
pub type Whole = seated(List<Size?>) | impossible | undecided

// It leaves no plug out. `order` has them all, and only affects which seats are tried first.
pub fn seat_together(layout: Layout, order: [Size], steps: Int, on_loops: OnLoops) -> Whole {
  proved require order.all_distinct(number => number)
  proved require every number in 0..layout.plugs.size { order.has(number) }

  claim if result is :impossible { not plans.has_plan(layout) }
  claim if result is :seated(seats) {
    seats.size == layout.plugs.size and seats.all(seat => seat is not none)
  }

  var search = Search(layout, steps, on_loops)
  search.wanted = order
  match search.try_wanted() {
    :seated => :seated(search.seats)
    :impossible => :impossible
    :needs_later_copy | :out_of_steps | :too_many_loops => :undecided
  }
}

// Where slots are short, a splitter has to get one before the parts that could plug into it, or it
// would be the one that's left out. So first come the plugs whose pieces offer the same connector,
// and then those whose pieces have any slot.
pub fn seating_order(layout: Layout) -> List<Size> {
  claim result.all_distinct(number => number)

  var hosts = bits.empty()
  for slot in layout.slots { hosts.add(slot.piece) }
  all_plugs(layout).sorted_by(number => {
    plug = layout.plugs[number]
    (not layout.offering[plug.connector].has(plug.piece), not hosts.has(plug.piece))
  })
}

pub fn all_plugs(layout: Layout) -> List<Size> {
  List.filled_by(layout.plugs.size, number => Size(number))
}

// ## Trying a set of plugs

type Search {
  layout: read Layout,
  on_loops: OnLoops,
  wanted: List<Size> = [],  // the plugs that have to be seated
  seats: List<Size?>,       // each plug's slot
  holders: List<Size?>,     // for each group of slots, the plug that it serves
  steps_left: Int,
  loops_met: Int = 0,
}

fn Search.new(layout: Layout, steps: Int, on_loops: OnLoops) -> Search {
  Search {
    layout,
    on_loops,
    seats: List.filled(layout.plugs.size, none),
    holders: List.filled(layout.slots.size, none),
    steps_left: steps,
  }
}

fn Search.spend(edit self, steps: Int) { budget.spend(edit @steps_left, steps) }

fn Search.add_in_turn(edit self, order: [Size]) -> Found {
  proved require @is_consistent(), @wanted.all_distinct(one => one)
  proved require order.all_distinct(one => one), order.all(one => not @wanted.has(one))

  claim result.seats.size == (old @seats).size
  claim if result.is_known_short { not plans.has_plan(@layout) }

  var given_up = List<Size>(), is_known_short = false
  steps = @steps_left

  // Once a plug is left out, so are its piece's others with that connector.
  var left_out = Set<(Int, Int)>()
  for at, number in order {
    invariant @wanted.all(one => (old @wanted).has(one) or order[..at].has(one))

    plug = @layout.plugs[number]
    need: (Int, Int) = (plug.piece, plug.connector)
    if left_out.has(need) { continue }

    @steps_left = max(@steps_left, budget.least_for_plug(steps, @layout.plugs.size))
    match @try_adding(number) {
      :seated => continue
      :too_many_loops => return Found { seats: @seats, is_tangled: true }
      :impossible => is_known_short = true
      :out_of_steps => given_up.push(number)
      :needs_later_copy => {}
    }

    left_out.add(need)
  }

  Found { seats: @seats, given_up, is_known_short }
}

// What came of trying to seat the wanted plugs.
type Outcome =
  | seated
  | impossible
  // The only orders plug a piece into a later copy of its part, which the search never does. So the
  // plug is left out. But src/later_copies.stet isn't proved, so unlike `impossible`, this doesn't
  // count as showing that the build is short.
  | needs_later_copy
  | out_of_steps
  | too_many_loops

// Unless the plug is seated, the seats stay as they were.
fn Search.try_adding(edit self, plug: Size) -> Outcome {
  proved require @is_consistent(), @wanted.all_distinct(one => one), not @wanted.has(plug)

  claim @is_consistent() and @seats.size == (old @seats).size
  claim @wanted == if result is :seated { old @wanted + [plug] } else { old @wanted }
  claim if result is :impossible { not plans.has_plan(@layout) }

  (seats, holders) = (copy @seats, copy @holders)
  @wanted.push(plug)
  outcome = @try_wanted()
  if outcome is :seated { return :seated }

  _ = @wanted.pop()
  @seats = seats
  @holders = holders
  outcome
}

fn Search.try_wanted(edit self) -> Outcome {
  proved require @is_consistent(), @wanted.all_distinct(one => one)

  claim if result is :seated { @is_consistent() and @seats.size == (old @seats).size }
  claim if result is :seated {
    every one in @wanted { is_seated(@seats, one) }
  }

  claim if result is :impossible { not plans.has_plan(@layout) }

  @seat_wanted() catch stop {
    match stop {
      OutOfSteps(_) => Outcome.out_of_steps
      TooManyLoops(_) => Outcome.too_many_loops
    }
  }
}

fn Search.seat_wanted(edit self) -> Outcome {
  proved require @is_consistent(), @wanted.all_distinct(one => one)

  claim if succeeds { @is_consistent() and @seats.size == (old @seats).size }
  claim if succeeds and result is :seated {
    every one in @wanted { is_seated(@seats, one) }
  }

  claim if succeeds and result is :impossible { not plans.has_plan(@layout) }

  bans = Bans(@layout)
  if @on_loops is :count {
    @spend(@seats.size + @layout.piece_count)
    if not @match_wanted(bans) { return :impossible }
    if @ways_out_of_rivalry(bans) is none and @find_loop() is none { return :seated }
    plain = ordering.find(@layout, @wanted, edit @steps_left) else return :impossible
    if @settle(bans.with_order(plain)) { return :seated }
    strict =
      later_copies.find_order(@layout, @wanted, edit @steps_left) else return :needs_later_copy
    if @settle(bans.with_order(strict)) { return :seated }
  }

  if @settle(bans) { :seated } else { :impossible }
}

// ## Banning clashes

// What one branch of the search has ruled out.
type Bans {
  slots: List<Bits>,  // for each piece, its slots that can't be used
  hosts: List<Bits>,  // for each piece, those that it can't plug into
}

fn Bans.new(layout: Layout) -> Bans {
  Bans { slots: List.filled(layout.piece_count, bits.empty()), hosts: layout.barred_hosts }
}

fn Bans.with_slots(self, piece: Size, slots: Bits) -> Bans {
  claim result.hosts == @hosts
  claim every at: Int {
    every index: Position {
      plans.is_among(result.slots, at, index)
        == (plans.is_among(@slots, at, index) or (at == piece and slots.has(index)))
    }
  }

  var bans = self
  bans.slots[piece].add_all(slots)
  bans
}

fn Bans.with_hosts(self, piece: Size, hosts: Bits) -> Bans {
  claim result.slots == @slots
  claim every at: Int {
    every host: Position {
      plans.is_among(result.hosts, at, host)
        == (plans.is_among(@hosts, at, host) or (at == piece and hosts.has(host)))
    }
  }

  var bans = self
  bans.hosts[piece].add_all(hosts)
  bans
}

// None of these pieces can plug into one that comes later.
fn Bans.with_order(self, order: [Position]) -> Bans {
  var bans = self, later = bits.empty()
  for piece in reverse order {
    bans.hosts[piece].add_all(later)
    later.add(piece)
  }

  bans
}

// Seats all of the wanted plugs with no clash, or returns false if `bans` leave no way to.
// allow(may-not-terminate): each level bans another slot or host, and a build has only so many.
fn Search.settle(edit self, bans: Bans) -> Bool {
  proved require @is_consistent(), @wanted.all_distinct(one => one)

  claim if succeeds { @is_consistent() and @seats.size == (old @seats).size }
  claim if succeeds and result {
    every one in @wanted { is_seated(@seats, one) }
  }

  claim if succeeds and not result { leave_no_plan(@layout, bans) }

  @spend(@seats.size + @layout.piece_count)
  if not @match_wanted(bans) { return false }
  ways_out = @ways_out_of_rivalry(bans) else @ways_out_of_loop(bans) else return true
  for at, stricter in ways_out {
    invariant every failed in ways_out[..at] { leave_no_plan(@layout, failed) }

    if @settle(stricter) { return true }
  }

  false
}

// If a slot is in use along with a rival, then either it goes unused, or all of its rivals do.
// Taking the slot with the most rivals settles the most at once.
fn Search.ways_out_of_rivalry(self, bans: Bans) -> List<Bans>? {
  claim if result is some(ways_out) { lose_no_plan(@layout, ways_out, bans) }

  in_use = @layout.slots_in_use(@seats)
  clashing = @seats.filter_map(seat => {
    slot = @layout.slots[try seat]
    if slot.is_disabled(in_use) { slot } else { none }
  })

  slot = try clashing.max_by(each => each.rivals.size())
  unused = bans.with_slots(slot.piece, bits.only(slot.index))
  alone = bans.with_slots(slot.piece, slot.rivals)
  prove every plan: Plan {
    if obeys(@layout, plan, bans) {
      if plans.uses_slot(plan, slot.piece, slot.index) {
        obeys(@layout, plan, alone)
      } else {
        obeys(@layout, plan, unused)
      }
    }
  }

  [unused, alone]
}

data TooManyLoops {}

// If some pieces form a loop, then one of them has to plug into none of the others.
fn Search.ways_out_of_loop(edit self, bans: Bans) -> List<Bans>? {
  claim if succeeds and result is some(ways_out) { lose_no_plan(@layout, ways_out, bans) }

  looped = @in_wanted_order(try @find_loop())
  if looped.is_empty() { panic("a loop has a piece in it") }
  @loops_met += 1
  if @on_loops is :ban_a_few and @loops_met > budget.max_loops { fail TooManyLoops {} }
  if not @can_all_be_fed(bans) { return [] }
  var members = bits.empty()
  for at, piece in looped {
    invariant every one: Position { members.has(one) == looped[..at].has(one) }

    members.add(piece)
  }

  ways_out = looped.map(piece => bans.with_hosts(piece, members))
  prove every plan: Plan {
    every at, piece in looped {
      if obeys(@layout, plan, bans) and not plans.plugs_into(@layout, plan, piece, members) {
        obeys(@layout, plan, ways_out[at])
      }
    }
  }

  prove every plan: Plan {
    if obeys(@layout, plan, bans) { not plans.is_loop(@layout, plan, members) }
  }

  ways_out
}

// A piece whose plug came first is the first to be tried at the head of the chain.
fn Search.in_wanted_order(self, pieces: [Size]) -> List<Size> {
  var turns = List.filled(@layout.piece_count, 0)
  for turn, plug in reverse @wanted { turns[@layout.plugs[plug].piece] = turn }
  pieces.sorted_by(piece => turns[piece])
}

// Whether the pieces could be put in an order in which each only needs those before it, if slots
// never ran out. Without this, splitters that nothing feeds would be tried in every order.
fn Search.can_all_be_fed(edit self, bans: Bans) -> Bool {
  claim if succeeds and not result { leave_no_plan(@layout, bans) }

  var fed = bits.empty()
  loop {
    @spend(@wanted.size + @layout.piece_count)
    var starved = bits.empty()
    for number in @wanted {
      plug = @layout.plugs[number]
      hosts = @layout.offering[plug.connector].without(bans.hosts[plug.piece])
      if not hosts.overlaps(fed) { starved.add(plug.piece) }
    }

    if starved.is_empty() { return true }
    ready = bits.below(@layout.piece_count).without(starved)
    if fed.has_all(ready) {
      prove every plan: Plan { not obeys(@layout, plan, bans) } by {
        starved_pieces_loop(@layout, bans, fed, starved, plan)
      }

      return false
    }

    fed.add_all(ready)
  }
}

fn Search.find_loop(self) -> List<Size>? {
  var edges = List<(Int, Int)>()
  for plug, seat in @seats {
    if seat is some(slot) {
      edges.push((@layout.plugs[plug].piece, @layout.slots[slot].piece))
    }
  }

  plugged_into = Graph.from_edges(@layout.piece_count, edges) else panic("edges join pieces")
  _ = plugged_into.reverse_toposort() catch cycle { return cycle.nodes.map(piece => Size(piece)) }
  none
}

// ## Matching

// Gives each wanted plug its own group of slots, within the bans. Those that already have one start
// there.
fn Search.match_wanted(edit self, bans: Bans) -> Bool {
  proved require @is_consistent(), @wanted.all_distinct(one => one)

  claim if succeeds { @is_consistent() and @seats.size == (old @seats).size }
  claim if succeeds and result {
    every one in @wanted { is_seated(@seats, one) }
  }

  claim if succeeds and not result { leave_no_plan(@layout, bans) }

  for plug in @wanted {
    if @seats[plug] is some(slot) and not @may_use(plug, slot, bans) {
      @seats[plug] = none
      @holders[@group_of(slot)] = none
    }
  }

  unseated = @wanted.filter(plug => @seats[plug] is none)
  for at, plug in unseated {
    invariant @is_consistent() and @seats.size == (old @seats).size
    invariant every later in at..unseated.size { not is_seated(@seats, unseated[later]) }
    invariant every one in @wanted { is_seated(@seats, one) or unseated[at..].has(one) }

    var tried = List.filled(@holders.size, false)
    if not @seat(plug, bans, edit tried) {
      prove every plan: Plan { not obeys(@layout, plan, bans) } by {
        too_few_groups(@layout, bans, @seats, @holders, tried, plug, plan)
      }

      return false
    }
  }

  true
}

// Gives the plug a free slot, or else one whose holder can move. If it can't, nothing changes.
// allow(may-not-terminate): each level marks another occupied group as tried.
fn Search.seat(edit self, plug: Size, bans: Bans, edit tried: List<Bool>) -> Bool {
  proved require @is_consistent(), is_pinned(@layout, @seats, tried, plug)

  claim @seats.size == (old @seats).size

  // Only this plug's old group is left with a holder that has gone, and nobody loses their seat.
  claim if succeeds and result {
    is_seated(@seats, plug)
      and holders_are_seated(@layout, @seats, @holders, group_under(@layout, old @seats, plug))
      and every other in 0..@seats.size {
        other == plug
          or if is_pinned(@layout, old @seats, old tried, other) {
            @seats[other] == (old @seats)[other]
          } else {
            is_seated(@seats, other)
          }
      }
  }

  // If it can't, then it and the holders that it asked have only each other's groups to go to.
  claim if succeeds and not result {
    @seats == old @seats
      and @holders == old @holders
      and is_confined(@layout, bans, tried, plug)
      and are_dead_ends(@layout, bans, @holders, old tried, tried)
  }

  layout = @layout
  slots = layout.slots_for(plug)
  @spend(slots.size)
  for at, slot in slots {
    invariant every done in slots[..at] {
      not is_open_to(layout, bans, plug, done) or holder_of(@holders, layout.slots[done].group) >= 0
    }

    if @holders[@group_of(slot)] is none and @may_use(plug, slot, bans) {
      @put(plug, slot)
      return true
    }
  }

  for slot in slots {
    invariant @seats == old @seats and @holders == old @holders
    invariant are_dead_ends(layout, bans, @holders, old tried, tried)

    group = @group_of(slot)
    holder = @holders[group] else continue
    if tried[group] or not @may_use(plug, slot, bans) { continue }
    tried[group] = true
    if @seat(holder, bans, edit tried) {
      @put(plug, slot)
      return true
    }
  }

  false
}

fn Search.may_use(self, plug: Size, slot: Size, bans: Bans) -> Bool {
  claim result == is_open_to(@layout, bans, plug, slot)

  at = @layout.slots[slot]
  not bans.hosts[@layout.plugs[plug].piece].has(at.piece) and not bans.slots[at.piece].has(at.index)
}

fn Search.group_of(self, slot: Size) -> Size { @layout.slots[slot].group }

fn Search.put(edit self, plug: Size, slot: Size) {
  @seats[plug] = slot
  @holders[@group_of(slot)] = plug
}
