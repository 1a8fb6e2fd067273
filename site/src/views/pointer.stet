// Any other press opens a menu, and the browser may then never say that it ended.
pub fn is_plain_press(event: PointerEvent) -> Bool { event.button == 0 and not event.ctrl }
