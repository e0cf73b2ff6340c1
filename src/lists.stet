// Moves an item to just before the one that's now at `before`, or last if that's the list's size.
pub fn move_before<T>(edit items: List<T>, from: Size, before: Size) {
  require from < items.size and before <= items.size

  moved = items.remove(from)
  items.insert(if before > from { before - 1 } else { before }, moved)
}
