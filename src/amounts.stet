// Checks the numbers in a build: the resources that its pieces share, and their clearances.
import ./parts { Label }
import ./pieces { Piece }
import ./rules
import ./shortfalls { Overdrawn, Shortfall, TooLarge }

pub fn resource_shortfalls(pieces: [Piece]) -> List<Shortfall> {
  claim result.is_empty() == rules.has_enough_resources(pieces)
  claim every shortfall in result { shortfall is :resource(_) }

  consumed_names(pieces).filter_map(name => overdraft(pieces, name))
}

fn consumed_names(pieces: [Piece]) -> List<Label> {
  claim every piece in pieces {
    every name, _ in piece.part.consumes { result.has(name) }
  }

  claim every name in result {
    any piece in pieces { piece.part.consumes.has(name) }
  }

  Set.of(pieces.flat_map(piece => piece.part.consumes.keys())).keys()
}

fn overdraft(pieces: [Piece], name: Label) -> Shortfall? {
  claim (result is none) == (rules.consumed(pieces, name) <= rules.provided(pieces, name))
  claim result is none or result is some(:resource(_))

  needed = pieces.sum(piece => Int(piece.part.consumes.get(name) else 0))
  available = pieces.sum(piece => Int(piece.part.provides.get(name) else 0))
  if needed > available { :resource(Overdrawn { name, needed, available }) } else { none }
}

pub fn clearance_shortfalls(pieces: [Piece]) -> List<Shortfall> {
  claim result.is_empty() == rules.has_enough_clearance(pieces)
  claim every shortfall in result { shortfall is :clearance(_) }

  var found = List<Shortfall>()
  for at, piece in pieces {
    invariant found.is_empty() == every done in pieces[..at] { rules.has_room(done, pieces) }

    found += oversizes(piece, pieces)
  }

  found
}

fn oversizes(piece: Piece, pieces: [Piece]) -> List<Shortfall> {
  claim result.is_empty() == rules.has_room(piece, pieces)
  claim every shortfall in result { shortfall is :clearance(_) }

  var found = List<Shortfall>()
  for name, needed in piece.part.measures {
    if room_for(piece, name, pieces) is some(available) and needed > available {
      found.push(:clearance(TooLarge { piece: piece.id, name, needed, available }))
    }
  }

  found
}

// The least that another piece allows, less all that the others take from it. It's none if nothing
// sets a limit, as when a build has no case yet.
fn room_for(piece: Piece, name: Label, pieces: [Piece]) -> Int? {
  claim every size: Int {
    rules.clears(piece, name, size, pieces) == not (result is some(room) and size > room)
  }

  limits = pieces.filter_map(other => if other.id == piece.id {
    none
  } else {
    other.part.allows.get(name)
  })

  narrowed = pieces.sum(other => if other.id == piece.id {
    0
  } else {
    Int(other.part.narrows.get(name) else 0)
  })

  (try limits.min()) - narrowed
}
