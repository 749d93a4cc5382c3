// What a build is meant to end up with.
import json { Json }
import ./gains { Stock }
import ./parts { Label, Name }
import ./pieces { Piece, max_pieces }
import ./rules

pub type Copies = Int where 1 <= it <= max_pieces

// A number of copies for each kind of part.
pub type Counts = Map<Label, Copies>

pub type Needs = Counts
  where 1 <= it.size <= 16, "must have 1 to 16 kinds",
    it.values().sum() <= max_pieces, "must come to at most 64 parts"

// This is the API's format, and is saved as it is.
pub data Checklist { name: Name, needs: Needs }
pub Checklist is Json { is_saved = true }

// A build with no checklist needs nothing, so all of its shortfalls are conflicts. The stock only
// has to have the kinds that the build lacks, since no addition or swap makes it lack another.
pub data Goal { needs: Counts = Map(), stock: Stock = Map() }

pub fn Goal.has_checklist(self) -> Bool { not @needs.is_empty() }

// The copies that are still to be chosen.
pub fn Goal.lacks(self, build: [Piece]) -> Counts {
  claim rules.are_the_lacks(build, @needs, result)
  claim result.is_empty() == rules.has_all_needs(build, @needs)

  var lacks = Counts()
  for kind, needed in @needs {
    chosen = build.count(piece => piece.part.kind == kind)
    if chosen < needed { lacks[kind] = needed - chosen }
  }

  lacks
}
