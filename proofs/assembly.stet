// Lemmas about what stays true as an assembly goes on.

part of assembly

proof fn stay_due(
  scheduled: [Run],
  before: Inventory,
  after: Inventory,
  first: Size,
  request_cost: Size,
) {
  require are_due(scheduled, before, request_cost) and after.agrees_from(first, before)
  require every run in scheduled { first <= run.first }
  claim are_due(scheduled, after, request_cost)

  prove every run in scheduled { run.is_right(after, after.target.chunks.size, request_cost) } by {
    run.stays_right(before, after, request_cost)
  }
}
