// What a technician can set a limit on, and which limits she can set.
import json { Json }

const lowest_limit = 0.001
const highest_limit = 1e7

// A limit on ductility is in percent, and any other is in megapascals.
pub type Limit = F64 where lowest_limit <= it <= highest_limit

pub table Criterion | label: Str            | is_minimum: Bool | lowest: Limit | highest: Limit {
  least_yield       | "Yield at least"      | true             | lowest_limit  | highest_limit
  most_yield        | "Yield at most"       | false            | lowest_limit  | highest_limit
  least_peak        | "Peak at least"       | true             | lowest_limit  | highest_limit
  least_stiffness   | "Stiffness at least"  | true             | lowest_limit  | highest_limit
  least_elongation  | "Elongation at least" | true             | 0.01          | 1000.0
  least_reduction   | "Reduction at least"  | true             | 0.01          | 100.0
}

pub Criterion is Json

pub fn Criterion.takes(self, limit: F64) -> Bool {
  // Saved work with any other limit is unreadable, so a slip in the table could lose somebody's.
  claim result == match self {
    :least_elongation => 0.01 <= limit <= 1000.0
    :least_reduction => 0.01 <= limit <= 100.0
    else => 0.001 <= limit <= 1e7
  }

  @lowest <= limit <= @highest
}

pub type Limits = Map<Criterion, Limit>
