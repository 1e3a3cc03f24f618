// Sees that something has the focus, since a screen reader has no place to go on from otherwise.
import browser

// Call this along with a change, before that's drawn. If nothing has the focus afterward, it goes
// to the element that has the same id as the one that lost it, or else to the bench or the
// closing heading.
pub action keep() {
  overlap if running

  last = focused()
  await next_draw()
  if focused() is not none { return }
  ids = [last?.id else "", "bench", "finale"]
  heir = ids.filter_map(id => document.get_element_by_id(id)).first() else return

  // A tap on the board leaves nothing in focus, and the page mustn't jump away from under the
  // finger.
  heir.focus(prevent_scroll: last is none)
}

fn focused() -> Element? {
  element = try document.active_element
  if element.matches("body") { none } else { element }
}
