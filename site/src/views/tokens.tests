// The bar above the picture, which shows who holds each kind on a narrow screen.
import test_tabs { BoundingBox, css, wait }
import ../rules/habits { Kind }
import ../rules/moves { Move }
import ../test_helpers/boxes { is_inside, is_wholly_inside, right_of }
import ../test_helpers/playing { hand_over, open_book }
import ../test_helpers/saves { save_of, write_save }

with test_tabs

test "on a narrow phone, the shirt comes to rest on her half" {
  width = each(320, 360)
  tab = open_book()
  tab.resize(width, 568)
  hand_over(tab, "clothes")
  middle = F64(width) / 2.0
  wait(2s)
  expect tab.bounding_box(css(".token.hers")).x >= middle
  expect tab.bounding_boxes(css(".token")).count(token => right_of(token) <= middle) == 4
}

test "whoever holds which kinds, each token is whole on its holder's half, and covers nothing" {
  set_time_limit(120s)
  width = each(240, 280, 320, 360, 375, 390, 414, 480, 1056)
  tab = open_book()
  tab.set_reduced_motion(true)
  tab.resize(width, 568)

  // Each bit of this number says whether one kind is hers.
  for holders in 0..32 {
    hers = Kind.all.filter(kind => (holders >> Int(kind)) & 1 == 1)
    write_save(tab, save_of(hers.map(kind => Move.hand_over(kind))))
    bar = tab.bounding_box(css(".tokens"))
    half = bar.width / 2.0
    labels = tab.bounding_boxes(css(".tokens > span"))
    tokens = tab.bounding_boxes(css(".token"))
    cards = tab.bounding_boxes(css(".kind"))
    expect tokens.size == Kind.all.size
    for place, kind in Kind.all {
      token = tokens[place]
      side = BoundingBox {
        ..bar,
        x: if hers.has(kind) { bar.x + half } else { bar.x },
        width: half,
      }

      expect is_inside(token, side) and token.width >= 18.0
      expect (labels + tokens).count(other => other.overlaps(token)) == 1

      // Its card, below the scene, is on the same side.
      card = cards[place]
      expect is_wholly_inside(card, BoundingBox { ..card, x: side.x, width: side.width })
    }
  }
}
