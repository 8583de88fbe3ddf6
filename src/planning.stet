// What the routes that plan lots have in common.
import settings { Given }
import server/http
import ./layout { Allowance }

pub data Saw { allowance_mm: Allowance }

pub fn read_allowance() -> Allowance { Given<Saw>.get().allowance_mm }

// Planning can take a while. So a route reads what it needs in one snapshot, gives its connection
// back, and then computes without holding up other requests. Only staff can call these.
// Each log that's being sawn may take tens of KB for each kind of beam that's lacking.
pub const limits = http.Options { cpu: 60s, time_limit: 120s, memory: 1 << 30 }

// One unit is a cubic millimeter, so nothing is rounded.
pub type CubicMeters = Decimal(9)
