// How long a search may go on. Placing parts can take exponential time, so each search has a number
// of steps. They're steps and not seconds, so that a build gets the same answer on any machine.
//
// Changing a number here, or what a search spends, changes which builds are `too_complex`.

// A full budget. Each attempt at a build gets one afresh, or one of the shares below.
pub const max_steps = 50_000_000

// Where counting works at all it takes few steps, so it doesn't get many.
pub fn for_counting(steps: Int) -> Int { steps / 5 }

// The shuffled tries at a whole build have one budget between them.
pub const shuffled_tries = 100

pub fn for_shuffled_try(steps: Int) -> Int { steps / shuffled_tries }

// This is for a look at whether a build is plainly short, which may save a full search.
pub fn for_quick_look(steps: Int) -> Int { steps / 100 }

// If a hard plug has used up a search's steps, each later one still gets this many.
pub fn least_for_plug(steps: Int, plug_count: Size) -> Int { steps / plug_count }

// A build that makes more loops than this is tangled. Banning so few is about as quick as counting.
pub const max_loops = 100

// A build is searched again without at most this many of its slotless pieces. Each search can take
// a second, and a request that ran out of time would get no verdict.
pub const max_slotless_searches = 4

pub data OutOfSteps {}

pub fn spend(edit steps_left: Int, steps: Int) {
  if steps > steps_left { fail OutOfSteps {} }
  steps_left -= steps
}
