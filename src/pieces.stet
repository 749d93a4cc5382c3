// What a build is made of.
import json { Json }
import ./parts { Part }
import ./rules

pub const max_pieces = 64

// A part's id appears once for each copy of it.
pub type PartIds = List<Int> where it.size <= max_pieces

// Parts by their ids. It only has to have the ones that are being checked.
pub type Catalog = Map<Int, Frozen<Part>>

// A piece is one copy of a part. The copies of each part are numbered from 1.
pub data PieceId is Json { part_id: Int, number: Int }

pub data Piece { id: PieceId, part: Frozen<Part> }

// The pieces are in order of their ids, so nothing that's worked out from them can depend on the
// order in which they were added.
pub fn of(catalog: Catalog, part_ids: PartIds) -> List<Piece> {
  claim is_permutation(result.map(piece => piece.id.part_id), part_ids)
  claim every piece in result { identical(catalog.get(piece.id.part_id), some(piece.part)) }
  claim result.all_distinct(piece => piece.id)
  claim rules.has_numbered_copies(result)

  numbered(catalog, part_ids.sorted())
}

fn numbered(catalog: Catalog, part_ids: [Int]) -> List<Piece> {
  claim result.map(piece => piece.id.part_id) == part_ids
  claim every piece in result { identical(catalog.get(piece.id.part_id), some(piece.part)) }
  claim result.all_distinct(piece => piece.id)
  claim rules.has_numbered_copies(result)

  var pieces = List<Piece>()
  for at, part_id in part_ids {
    invariant pieces.size == at and every i in 0..at { pieces[i].id.part_id == part_ids[i] }
    invariant every piece in pieces {
      piece.id.number <= part_ids[..at].count(earlier => earlier == piece.id.part_id)
    }

    part = catalog.get(part_id) else panic("the catalog has each of a build's parts")
    number = part_ids[..at].count(earlier => earlier == part_id) + 1
    pieces.push(Piece { id: PieceId { part_id, number }, part })
  }

  pieces
}
