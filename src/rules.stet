// What it means for a build to fit, as terms for claims. None of this runs, and it calls none of
// the code that it judges.
import ./parts { Label }
import ./pieces { Piece }

pub spec fn consumed(pieces: [Piece], name: Label) -> Int {
  pieces.sum(piece => piece.part.consumes.get(name) else 0)
}

pub spec fn provided(pieces: [Piece], name: Label) -> Int {
  pieces.sum(piece => piece.part.provides.get(name) else 0)
}

pub spec fn has_enough_resources(pieces: [Piece]) -> Bool {
  every piece in pieces {
    every name, _ in piece.part.consumes { consumed(pieces, name) <= provided(pieces, name) }
  }
}

pub spec fn narrowed_for(piece: Piece, name: Label, pieces: [Piece]) -> Int {
  pieces.sum(other => if other.id == piece.id { 0 } else { other.part.narrows.get(name) else 0 })
}

// A piece of this size is within what each other piece allows, beside all that's in its way.
pub spec fn clears(piece: Piece, name: Label, size: Int, pieces: [Piece]) -> Bool {
  every other in pieces {
    if other.id != piece.id and other.part.allows.get(name) is some(allowed) {
      size + narrowed_for(piece, name, pieces) <= allowed
    }
  }
}

pub spec fn has_room(piece: Piece, pieces: [Piece]) -> Bool {
  every name, size in piece.part.measures { clears(piece, name, size, pieces) }
}

pub spec fn has_enough_clearance(pieces: [Piece]) -> Bool {
  every piece in pieces { has_room(piece, pieces) }
}
