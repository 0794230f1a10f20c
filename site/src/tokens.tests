// The bar above the picture, which shows who holds each kind on a narrow screen.
import test_tabs { BoundingBox, css, wait }
import ./playing { open_book }

with test_tabs

fn right_of(box: BoundingBox) -> F64 { box.x + box.width }

test "on a narrow phone, the shirt slides all the way to her half" {
  width = each(320, 360)
  tab = open_book()
  tab.resize(width, 568)
  tab.click("Hand over clothes")
  tab.click("Let go")
  middle = F64(width) / 2.0
  expect tab.bounding_box(css(".token.hers")).x < middle
  wait(2s)
  expect tab.bounding_box(css(".token.hers")).x >= middle
  expect tab.bounding_boxes(css(".token")).count(token => right_of(token) <= middle) == 4
}
