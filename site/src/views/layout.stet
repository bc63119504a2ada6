// Where things are on the screen. A test that measures anything has to run in Chromium, so this is
// a port, and the tests that aren't about layout do without it.
import browser
import page { Rect }

pub port Layout {
  rect(selector: Str) -> Rect?

  // The number that the style sheet gives to one of an element's properties.
  number(selector: Str, property: Str) -> F64?
}

pub data Measured {}

pub Measured is Layout {
  fn rect(self, selector: Str) -> Rect? { page.rect(selector) }

  fn number(self, selector: Str, property: Str) -> F64? {
    style = window.get_computed_style(try document.query_selector(selector))
    style.get_property_value(property).trim().to_float()
  }
}

// Calls back with an element's box once it's drawn, and whenever that changes.
pub fn watch(selector: Str, on_change: fn(Rect)) {
  await next_draw()
  if Layout.rect(selector) is none { return }
  await page.watch_rect(selector, found => if found is some(box) { on_change(box) })
}
