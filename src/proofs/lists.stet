// Facts about lists that several proofs use.

proof fn counted_once<T: Exact + Equal>(items: [T], item: T) {
  require items.all_distinct(each => each)
  claim items.count_of(item) == if items.has(item) { 1 } else { 0 }

  if items.size > 0 { counted_once(items[..items.size - 1], item) }
}

pub proof fn same_members_are_shuffled<T: Exact + Equal>(first: [T], second: [T]) {
  require first.all_distinct(item => item), every item in first { second.has(item) }
  require second.all_distinct(item => item), every item in second { first.has(item) }
  claim is_permutation(first, second)

  prove every item in first + second { first.count_of(item) == second.count_of(item) } by {
    counted_once(first, item)
    counted_once(second, item)
  }
}
