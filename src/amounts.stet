// Checks the numbers in a build: the resources that its pieces share, and their clearances.
import ./parts { Label }
import ./pieces { Piece }
import ./rules
import ./shortfalls { Overdrawn, Shortfall, TooLarge }

pub fn resource_shortfalls(pieces: [Piece]) -> List<Shortfall> {
  claim result.is_empty() == rules.has_enough_resources(pieces)
  claim every shortfall in result {
    shortfall is :resource(it) and rules.is_overdrawn(pieces, it)
  }

  claim rules.reports_resources(pieces, result)
  claim rules.has_no_repeats(result)

  names = consumed_names(pieces)
  prove every name: Label { names.has(name) or rules.consumed(pieces, name) == 0 }
  var found = List<Shortfall>()
  for at, name in names {
    invariant every shortfall in found {
      shortfall is :resource(it) and rules.is_overdrawn(pieces, it) and names[..at].has(it.name)
    }

    invariant every done in names[..at] {
      rules.consumed(pieces, done) <= rules.provided(pieces, done)
        or rules.reports(found, :resource(done))
    }

    invariant rules.has_no_repeats(found)

    if overdraft(pieces, name) is some(shortfall) { found.push(shortfall) }
  }

  found
}

fn consumed_names(pieces: [Piece]) -> List<Label> {
  claim every piece in pieces {
    every name, _ in piece.part.consumes { result.has(name) }
  }

  claim every name in result {
    any piece in pieces { piece.part.consumes.has(name) }
  }

  claim result.all_distinct(name => name)

  Set.of(pieces.flat_map(piece => piece.part.consumes.keys())).keys()
}

fn overdraft(pieces: [Piece], name: Label) -> Shortfall? {
  claim (result is none) == (rules.consumed(pieces, name) <= rules.provided(pieces, name))
  claim if result is some(shortfall) {
    shortfall is :resource(it) and it.name == name and rules.is_overdrawn(pieces, it)
  }

  needed = pieces.sum(piece => Int(piece.part.consumes.get(name) else 0))
  available = pieces.sum(piece => Int(piece.part.provides.get(name) else 0))
  if needed > available { :resource(Overdrawn { name, needed, available }) } else { none }
}

pub fn clearance_shortfalls(pieces: [Piece]) -> List<Shortfall> {
  claim result.is_empty() == rules.has_enough_clearance(pieces)
  claim every shortfall in result {
    shortfall is :clearance(it) and any piece in pieces { rules.is_too_large(piece, it, pieces) }
  }

  claim every piece in pieces { rules.reports_clearances(piece, result, pieces) }
  claim if pieces.all_distinct(piece => piece.id) { rules.has_no_repeats(result) }

  var found = List<Shortfall>()
  for at, piece in pieces {
    invariant found.is_empty() == every done in pieces[..at] { rules.has_room(done, pieces) }
    invariant every shortfall in found {
      shortfall is :clearance(it)
        and any done in pieces[..at] { rules.is_too_large(done, it, pieces) }
    }

    found += oversizes(piece, pieces)
  }

  found
}

fn oversizes(piece: Piece, pieces: [Piece]) -> List<Shortfall> {
  claim result.is_empty() == rules.has_room(piece, pieces)
  claim every shortfall in result {
    shortfall is :clearance(it) and rules.is_too_large(piece, it, pieces)
  }

  claim rules.reports_clearances(piece, result, pieces)
  claim rules.has_no_repeats(result)

  var found = List<Shortfall>()
  for name, needed in piece.part.measures {
    invariant every done, size in piece.part.measures {
      _rest.has(done)
        or rules.clears(piece, done, size, pieces)
        or rules.reports(found, :clearance(piece.id, done))
    }

    invariant every shortfall in found { shortfall is :clearance(it) and not _rest.has(it.name) }
    invariant rules.has_no_repeats(found)

    if room_for(piece, name, pieces) is some(available) and needed > available {
      found.push(:clearance(TooLarge { piece: piece.id, name, needed, available }))
    }
  }

  found
}

// The least that another piece allows, less all that the others take from it. It's none if nothing
// sets a limit, as when a build has no case yet.
fn room_for(piece: Piece, name: Label, pieces: [Piece]) -> Int? {
  claim every size: Int {
    rules.clears(piece, name, size, pieces) == not (result is some(room) and size > room)
  }

  claim if result is some(room) { rules.is_room(piece, name, room, pieces) }

  limits = pieces.filter_map(other => if other.id == piece.id {
    none
  } else {
    other.part.allows.get(name)
  })

  narrowed = pieces.sum(other => if other.id == piece.id {
    0
  } else {
    Int(other.part.narrows.get(name) else 0)
  })

  (try limits.min()) - narrowed
}
