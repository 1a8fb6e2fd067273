import browser

// Any other press opens a menu, and the browser may then never say that it ended.
pub fn is_plain_press(event: PointerEvent) -> Bool { event.button == 0 and not event.ctrl }

// A mouse's release isn't reported while another button is down, or a menu is open. So each move
// has to ask.
pub fn is_still_pressed(event: PointerEvent) -> Bool {
  raw = browser.event_of(event.handle)?.as<browser.PointerEvent>() else return true
  event.touch or (raw.buttons & 1) == 1
}
