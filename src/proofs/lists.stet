// Facts about lists that several proofs use.

pub proof fn same_members_are_shuffled<T: Exact + Equal>(first: [T], second: [T]) {
  require first.all_distinct(item => item), every item in first { second.has(item) }
  require second.all_distinct(item => item), every item in second { first.has(item) }
  claim is_permutation(first, second)
}
