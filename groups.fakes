// Compares all that a build keeps. `==` can't, as there's a field that only proofs can read.
pub fn have_same_tables(a: Groups, b: Groups) -> Bool {
  a.nodes == b.nodes and a.totals == b.totals and a.budgets == b.budgets
}
