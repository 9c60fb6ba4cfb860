// Terms and lemmas about any list, for the claims and their proofs.

// Whether each item comes before all that follow it.
pub spec fn is_ascending<T: Exact>(items: [T], comes_before: fn(T, T) -> Bool) -> Bool {
  every later in 0..items.size {
    every earlier in 0..later { comes_before(items[earlier], items[later]) }
  }
}

pub proof fn filter_twice<T: Exact>(
  items: [T],
  first: fn(T) -> Bool,
  second: fn(T) -> Bool,
  both: fn(T) -> Bool,
) {
  require every item in items { both(item) == (first(item) and second(item)) }
  claim identical(items.filter(both), items.filter(first).filter(second))
}

pub proof fn count_of_filter<T: Exact>(items: [T], keep: fn(T) -> Bool, is_wanted: fn(T) -> Bool) {
  require every item in items { keep(item) or not is_wanted(item) }
  claim items.filter(keep).count(is_wanted) == items.count(is_wanted)
}
