import browser

// A browser doesn't always report a release, but each later event says which buttons are down.
pub fn is_let_go(event: PointerEvent) -> Bool {
  buttons = browser.event_of(event.handle)?.as<MouseEvent>()?.buttons else return false

  // The lowest bit is the main button. A pen that's down may show only the one on its barrel.
  if event.pen { buttons == 0 } else { not event.touch and buttons % 2 == 0 }
}
