// Scrolling and tapping by places in the window, for the tests that use a touch screen.
import test_tabs { BoundingBox, BrowserTab, css, wait }

// Scrolls until the target's middle is this far down the window.
pub fn scroll_until(tab: BrowserTab, target: Str, y: F64) {
  box = tab.bounding_box(target)
  tab.scroll_by(css(".book"), 0.0, box.y + box.height / 2.0 - y)
  wait(1s)

  // A phone has no mouse, so the one that turned the wheel is put in a corner.
  tab.point_at(css("body"), 1.0, 1.0 - tab.bounding_box(css("body")).y)
}

// A point of the window, which stays where it is while the page scrolls and changes beneath it.
pub data Spot { x: F64, y: F64 }

pub fn middle_of(tab: BrowserTab, target: Str) -> Spot {
  box = tab.bounding_box(target)
  Spot { x: box.x + box.width / 2.0, y: box.y + box.height / 2.0 }
}

pub fn Spot.is_in(self, box: BoundingBox) -> Bool {
  box.overlaps(BoundingBox { x: @x, y: @y, width: 1.0, height: 1.0 })
}

pub fn Spot.is_on(self, tab: BrowserTab, target: Str) -> Bool { @is_in(tab.bounding_box(target)) }

// While a question is up, all of the window belongs to its dialog.
pub fn Spot.tap(self, tab: BrowserTab) {
  surface = css(if tab.count(css("dialog")) > 0 { "dialog" } else { "body" })
  box = tab.bounding_box(surface)
  tab.finger_down(surface, @x - box.x, @y - box.y)
  tab.finger_up()
}
