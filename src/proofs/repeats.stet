// What it means for a list to have something twice. None of this is compiled.

pub spec fn has_repeat<T: Equal>(items: [T]) -> Bool {
  any at, item in items { items[..at].has(item) }
}

pub proof fn each_is_there_once<T: Equal>(items: [T]) {
  require not has_repeat(items)
  decreases items.size
  claim every item in items { items.count_of(item) == 1 }

  if items.size > 0 { each_is_there_once(items[..items.size - 1]) }
}
