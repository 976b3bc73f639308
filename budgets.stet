// A bound on the bytes that a group of arenas retains.

pub data Budget {
  // The most that the group may retain.
  ceiling: Size,
  // Adoption only fuses up to this size, so that the rest is kept for copies.
  mark: Size,
} where mark <= ceiling

// Fails unless a group with this budget may grow from `retained` by `added` bytes.
pub inline fn check_growth(budget: Budget?, retained: Int, added: i128) fails OverBudget {
  claim fails == not allows(budget, retained + added)

  if budget is some(given) and added > given.ceiling - retained {
    fail OverBudget { ceiling: given.ceiling }
  }
}

// The budget that two groups have once they're fused.
pub fn joined(a: Budget?, b: Budget?) -> Budget? {
  claim is_joined(result, a, b)

  first = a else return b
  second = b else return a
  Budget { ceiling: min(first.ceiling, second.ceiling), mark: min(first.mark, second.mark) }
}

// A call was refused, and changed nothing, because it would have put a group over this ceiling.
pub data OverBudget { ceiling: Size }

pub OverBudget is Shown {
  fn text(self) -> LogLine { "the group would be over its budget of {@ceiling} bytes" }
}

// What a plain call does where its `try_` form fails.
pub fn stop(refusal: OverBudget) -> never {
  panic("the group would be over its budget, whose ceiling is {refusal.ceiling} bytes")
}

// Why a budget can't be set.
pub type BadBudget = mark_above_ceiling | ceiling_below_retained | not_a_setter

pub BadBudget is Shown {
  fn text(self) -> LogLine {
    match self {
      :mark_above_ceiling => "the budget's mark is above its ceiling"
      :ceiling_below_retained => "the budget's ceiling is below what the group retains"
      :not_a_setter => "a guest can't replace a budget that another holder is under"
    }
  }
}

// The claims above are written in these terms.

pub spec fn allows(budget: Budget?, bytes: Int) -> Bool {
  if budget is some(given) { bytes <= given.ceiling } else { true }
}

pub spec fn is_joined(budget: Budget?, a: Budget?, b: Budget?) -> Bool {
  if a is some(first) and b is some(second) {
    budget is some(lower)
      and lower.ceiling == min(first.ceiling, second.ceiling)
      and lower.mark == min(first.mark, second.mark)
  } else {
    budget == (a else b)
  }
}
