// The sort plan, which gives each stop a bin for each pass. A stop's number is written as two
// digits, in a base that's the number of bins. The first pass sorts by the low digit, and the
// second by the high digit.
import ./refusal { Refusal }

pub type BinCount = Int where 2 <= it <= 100
pub type Capacity = Int where 1 <= it <= 50_000  // The letters that one bin holds.
pub type Pass = first | second

pub type Plan { pub readonly bins: BinCount, pub readonly stops: Size }
  // No plan has more stops than two passes through its bins can tell apart.
  claim @stops <= @bins * @bins

pub fn Plan.new(bins: BinCount, stops: Size) -> Plan {
  claim fails == (stops > bins * bins)
  claim if succeeds { result.bins == bins and result.stops == stops }

  if stops > bins * bins { fail Refusal.too_many_stops(stops, bins) }
  Plan { bins, stops }
}

// Bins are numbered from 0.
pub fn Plan.bin(self, pass: Pass, stop: Size) -> Size {
  claim if stop < @stops { result < @bins }

  match pass {
    :first => stop % @bins
    :second => stop / @bins
  }
}

// A stop is walked before another exactly when its second bin is lower, or those are the same and
// its first bin is lower. So no two stops have the same pair of bins.
pub proof fn bins_give_walking_order(plan: Plan, a: Size, b: Size) {
  claim (a < b)
    == (plan.bin(:second, a) < plan.bin(:second, b)
      or (plan.bin(:second, a) == plan.bin(:second, b)
        and plan.bin(:first, a) < plan.bin(:first, b)))
}
