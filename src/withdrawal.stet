// What happens when a proposal pulls out.
import ./election { Position }

pub data Withdrawal { proposal: Position, effect: Effect }

pub type Effect =
  | before_count  // It was struck from every ballot.
