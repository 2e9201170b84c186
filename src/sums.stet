// Facts about sums over lists, which several proofs use.

// Items can be added up key by key, if no key is listed twice.
pub proof fn sum_by_keys<T: Exact, K: Exact>(
  items: [T],
  key_of: fn(T) -> K,
  keys: [K],
  amount: fn(T) -> Int,
) {
  decreases keys.size
  require every key in keys { keys.count_of(key) == 1 }
  claim keys.sum(key => items.sum(item => if identical(key_of(item), key) {
    amount(item)
  } else {
    0
  })) == items.sum(item => if keys.count_of(key_of(item)) > 0 { amount(item) } else { 0 })

  if keys.size > 0 { sum_by_keys(items, key_of, keys[..keys.size - 1], amount) }
}

// Lists that have the same items as often have the same sum.
pub proof fn sum_in_any_order<T: Exact>(first: [T], second: [T], amount: fn(T) -> Int) {
  require every item in first + second { first.count_of(item) == second.count_of(item) }
  claim first.sum(amount) == second.sum(amount) and first.size == second.size

  prove is_permutation(first, second)
}

pub proof fn have_no_repeats<T: Exact>(items: [T]) {
  decreases items.size
  require every item in items { items.count_of(item) <= 1 }
  claim every later in 0..items.size {
    every at in 0..later { not identical(items[at], items[later]) }
  }

  if items.size > 0 { have_no_repeats(items[..items.size - 1]) }
}
