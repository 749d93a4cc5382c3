// The ways in which a build can fail to fit.
import json { Json }
import ./parts { Label }
import ./pieces { PieceId }

pub type Shortfall = slot(Unplaced) | resource(Overdrawn) | clearance(TooLarge)
pub Shortfall is Json { tag = :member("type") }

pub data Unplaced { piece: PieceId, plug: Label, connector: Label, reason: Obstacle }

pub type Obstacle =
  | missing   // No other piece has a slot for the connector.
  | taken     // Those slots all serve other plugs.
  | disabled  // One is free, but a slot that's in use disables it.
  | circular  // One is free, but its piece is fed by this one.

pub data Overdrawn { name: Label, needed: Int, available: Int }
pub data TooLarge { piece: PieceId, name: Label, needed: Int, available: Int }
