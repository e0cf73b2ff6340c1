// Moves an item to just before the one that's now at `before`, or last if that's the list's size.
pub fn move_before<T>(edit items: List<T>, from: Size, before: Size) {
  require from < items.size and before <= items.size
  claim identical(items, moved_before(old items, from, before))

  moved = items.remove(from)
  items.insert(if before > from { before - 1 } else { before }, moved)
}

pub spec fn moved_before<T: Exact>(items: [T], from: Int, before: Int) -> [T] {
  require 0 <= from < items.size and 0 <= before <= items.size

  inserted(items.without(from), if before > from { before - 1 } else { before }, items[from])
}

pub proof fn moving_keeps_items<T: Exact>(items: [T], from: Int, before: Int) {
  require 0 <= from < items.size and 0 <= before <= items.size
  claim is_permutation(moved_before(items, from, before), items)
}

pub spec fn inserted<T: Exact>(items: [T], at: Int, item: T) -> [T] {
  require 0 <= at <= items.size

  items[..at] + [item] + items[at..]
}

// Whether `count` items stand where `old_count` did, from `at` on, and all others are untouched.
pub spec fn differ_only_at<T: Exact>(
  before: [T],
  after: [T],
  at: Int,
  old_count: Int,
  count: Int,
) -> Bool {
  0 <= at <= at + old_count <= before.size
    and 0 <= count
    and after.size == before.size - old_count + count
    and identical(after[..at], before[..at])
    and identical(after[at + count..], before[at + old_count..])
}
