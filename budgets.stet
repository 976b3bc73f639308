// A bound on the bytes that a group of arenas retains.

pub data Budget {
  // The most that the group may retain.
  ceiling: Size,
  // Adoption only fuses up to this size, so that the rest is kept for copies.
  mark: Size,
} where mark <= ceiling

// Why a budget can't be set.
pub type BadBudget = mark_above_ceiling | ceiling_below_retained

pub BadBudget is Shown {
  fn text(self) -> LogLine {
    match self {
      :mark_above_ceiling => "the budget's mark is above its ceiling"
      :ceiling_below_retained => "the budget's ceiling is below what the group retains"
    }
  }
}
