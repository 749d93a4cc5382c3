// The ways in which a build can fail to fit.
import json { Json }
import ./parts { Label }
import ./pieces { PieceId }

pub type Shortfall = resource(Overdrawn) | clearance(TooLarge)
pub Shortfall is Json { tag = :member("type") }

pub data Overdrawn { name: Label, needed: Int, available: Int }
pub data TooLarge { piece: PieceId, name: Label, needed: Int, available: Int }
