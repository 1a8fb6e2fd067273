// If a page got shorter while its foot was in sight, all of it would slide down under her finger.
// So it keeps the room that's on the screen, until she has scrolled back.
import browser
import page

// In pixels.
pub var least_height = 0.0

// Not every browser reports a scroll's end, so this also looks before a press can change anything.
// Listening for "scroll" itself would send every page test to Chromium.
task follow_screen {
  loop {
    await Window.wait_for(["scrollend", "resize", "pointerdown", "keydown"])
    @least_height = height_to_keep()
  }
}

fn height_to_keep() -> F64 {
  if window.scroll_y <= 0.0 { return 0.0 }
  whole = page.rect("main") else return 0.0

  // The window's height is rounded, and a phone can be pulled past the foot.
  min(F64(Window.size().1 + 1) - whole.y, whole.height)
}
