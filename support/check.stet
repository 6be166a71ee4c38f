// How a script or a benchmark fails, since only tests can use `expect`.

pub data Unmet { expectation: Text }

pub fn check(holds: Bool, expectation: Str) {
  if not holds { fail Unmet { expectation } }
}
