// Nothing is cut off or covered. A test can't enlarge the browser's text, but the page is measured
// in rems, so 240 pixels with the usual text is laid out as 360 is with text of 24.
import test_tabs { BrowserTab, css, wait }
import ./fingers { is_inside }
import ./playing { open_after, open_book }

with test_tabs

fn is_on_sheet(tab: BrowserTab, part: Str, sheet: Str) -> Bool {
  outer = tab.bounding_box(css(sheet))
  tab.bounding_boxes(part).all(box => is_inside(box, outer))
}

test "at 240 pixels, the longest button, the book's title and Start over can all be read" {
  tab = open_book()
  tab.resize(240, 480)
  tab.click("Stay quiet")
  wait(1s)
  expect is_on_sheet(tab, "Stay close, and let her feel it", "article")
  expect not tab.overflows_horizontally(css("hgroup"))
  expect not tab.bounding_box(css("h1")).overlaps(tab.bounding_box("Start over"))
}

test "at 240 pixels, Looking back is inside its sheet, with all 25 marks and the age 19" {
  tab = open_after(:quiet, game => game.stage == :over)
  tab.resize(240, 480)
  wait(2s)
  expect tab.bounding_boxes(css(".mark")).size == 25 and is_on_sheet(tab, css(".mark"), "#album")
  expect is_on_sheet(tab, css(".ages span", text: "19"), "#album")
  expect not tab.overflows_horizontally(css("#album"))
}
