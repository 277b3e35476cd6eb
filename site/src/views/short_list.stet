// A list of faults, which is cut short if there are many.

const most_shown = 12

pub view ShortList<T>(items: [T], row: view(T), ...ul) {
  <ul ...>
    for at, item in items[..min(items.size, most_shown)] key at { row(item) }
  </ul>
  if items.size > most_shown { <p>"And {items.size - most_shown} more."</p> }
}
