// What a proof-number search knows of a position.

// Estimates of the work to prove that the player to move wins, or loses. A 0 means that it's
// proved.
pub data Costs { win: Size, loss: Size }

pub const infinite = 1 << 56
pub const won = Costs { win: 0, loss: infinite }
pub const lost = Costs { win: infinite, loss: 0 }
pub const no_limits = Costs { win: infinite, loss: infinite }

// A total is only an estimate, so it can be capped to keep it from looking like a proof.
pub const dearest = infinite / 4

pub spec fn is_estimate(costs: Costs) -> Bool {
  0 < costs.win < infinite and 0 < costs.loss < infinite
}

// Costs that look like a proof are exactly `won` or `lost`.
pub spec fn is_plain(costs: Costs) -> Bool { is_estimate(costs) or costs == won or costs == lost }

pub spec fn is_borne_out(costs: Costs, is_lost: Bool) -> Bool {
  if is_lost { costs != won } else { costs != lost }
}
