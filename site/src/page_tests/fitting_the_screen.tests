// Nothing is cut off or covered, and nothing scrolls sideways. A test can't enlarge the browser's
// text, but the page is measured in rems, so 240 pixels with the usual text is laid out as 360 is
// with text of 24.
import test_tabs { BrowserTab, css, open_tab, wait }
import ../rules/habits { Kind }
import ../rules/parents { Parent, is_over, random_moves }
import ../rules/plot { Scene }
import ../rules/replay { replay }
import ../test_helpers/boxes { is_inside, is_wholly_inside, window_of }
import ../test_helpers/playing { hand_over, open_book }
import ../test_helpers/saves { open_after, open_with, save_of, write_save }

with test_tabs

fn is_on_sheet(tab: BrowserTab, part: Str, sheet: Str) -> Bool {
  outer = tab.bounding_box(css(sheet))
  tab.bounding_boxes(part).all(box => is_inside(box, outer))
}

test "at 240 pixels, the longest button, the book's title and Start over can all be read" {
  tab = open_book()
  tab.resize(240, 480)
  tab.click("Stay quiet")
  wait(1s)
  expect is_on_sheet(tab, "Stay close, and let her feel it", "article")
  expect not tab.overflows_horizontally(css("hgroup"))
  expect not tab.bounding_box(css("h1")).overlaps(tab.bounding_box("Start over"))
}

test "at 240 pixels, Looking back is inside its sheet, with all 25 marks and the age 19" {
  tab = open_after(:quiet, is_over)
  tab.resize(240, 480)
  wait(2s)
  expect tab.bounding_boxes(css(".mark")).size == 25 and is_on_sheet(tab, css(".mark"), "#album")
  expect is_on_sheet(tab, css(".ages span", text: "19"), "#album")
  expect not tab.overflows_horizontally(css("#album"))
}

// Whatever has words or can be pressed. None of these is inside another.
const pieces = "h1, h2, h3, p, dt, dd, legend, label, button, .option strong, .changes li, .lesson, .advice, .mark, .flag, .ages span, .legend li, .figures li"

// Each of the frame's pieces is inside it, holds all of its own words, and covers no other.
fn expect_whole(tab: BrowserTab, frame: Str) {
  if tab.count(css(frame)) == 0 { return }
  selector = css("{frame} :is({pieces})")
  outer = tab.bounding_box(css(frame))
  boxes = tab.bounding_boxes(selector)
  expect not tab.overflows_horizontally(css("{frame}, {frame} :is({pieces})"))
  for box in boxes {
    expect is_inside(box, outer) and boxes.count(other => other.overlaps(box)) == 1
  }
}

// The smallest screen, one just past it, and then the narrowest of each wider layout.
const widths = [240, 280, 641, 1057]

test "on every page of a drawn childhood, nothing is cut off or covered, or scrolls sideways" {
  set_time_limit(120s)
  seed = each(0..widths.size)
  tab = open_tab("/")
  tab.set_reduced_motion(true)
  tab.resize(widths[seed], 2000)
  expect_whole(tab, ".cover")

  moves = random_moves(seed, gives_warnings: true)
  for played in 0..=moves.size {
    write_save(tab, save_of(moves[..played], name: "Wilhelmina-Annabelle"))
    expect not tab.overflows_horizontally(css("html"))
    for frame in ["header", "article", "#album", ".diary", ".notebook"] { expect_whole(tab, frame) }
    expect_whole(tab, "#card-{replay(moves[..played]).scene.kind().name}")
  }
}

test "nor is anything in a question, with every warning that's ever on offer" {
  set_time_limit(120s)
  kind = Kind.all[each(0..Kind.all.size)]
  tab = open_after(:quiet, game => (game.scene.next()?.age else 0) >= kind.due_age)
  tab.set_reduced_motion(true)
  tab.resize(240, 2000)
  questions: List<(Text, Text)> = [("Hand over {kind.name}", "Not yet"), ("Start over", "Keep it")]
  for (question, way_out) in questions {
    tab.click(question)
    expect tab.count(css("dialog")) == 1
    expect_whole(tab, "dialog")
    tab.click(way_out)
    wait(1s)
  }
}

test "the longest list of warnings fits a small phone either way up, and its last can be given" {
  (width, height) = each((320, 568), (568, 320))
  tab = open_after(:quiet, game => game.scene == :pool)
  tab.resize(width, height)
  tab.click("Hand over routes")
  wait(1s)
  expect is_wholly_inside(tab.bounding_box(css("dialog")), window_of(width, height))
  expect tab.count(css(".saying")) == 6 and not tab.overflows_horizontally(css("dialog"))
  tab.click(css(".saying small", text: "Two buses, an hour early"))
  wait(1s)
  tab.click("Let go")
  expect tab.texts(css(".parting-words q")) == ["Don’t be in a hurry to set off."]
}

test "the longest name fits a small phone" {
  tab = open_tab("/")
  tab.resize(320, 640)
  expect not tab.overflows_horizontally(css("html"))
  tab.type("Her name", "W".repeat(20))
  tab.click("Take hold of the seat")
  expect not tab.overflows_horizontally(css("html"))
}

test "a card that has crossed the page doesn't widen it, on a laptop or on a phone" {
  tab = open_book()
  tab.resize(each(1280, 390), 800)
  hand_over(tab, "time")
  wait(3s)
  expect not tab.overflows_horizontally(css("html"))
}

test "her lessons stay on their cards" {
  tab = open_after(:wise, is_over)
  tab.resize(320, 640)
  wait(3s)
  expect not tab.overflows_horizontally(css(".kind"))
}

// Each width is the narrowest of one layout.
test "nothing runs off its card or the screen, from the first chapter to the album" {
  set_time_limit(120s)
  parent: Parent = each(:quiet, :wise)
  stop_at: Scene? = each(:fair, :clubs, :project, :exam, none)
  tab = open_after(parent, game => game.scene == stop_at or game.stage == :over)
  tab.set_frame_rate(4)
  for width in [320, 641, 1057] {
    tab.resize(width, 640)
    wait(3s)
    for part in ["html", "header", ".words", ".kind", ".entries"] {
      expect not tab.overflows_horizontally(css(part))
    }
  }
}

test "nor does it with a warning on every card" {
  set_time_limit(120s)
  tab = open_with(Parent.quiet.moves_with_warnings([
    (:socks, :ignoring_weather),
    (:sandbox, :reaching_out),
    (:bicycle, :tagging_along),
    (:skates, :saving_up),
    (:clubs, :starting_small),
  ]))
  tab.set_frame_rate(4)
  for width in [320, 641, 1057] {
    tab.resize(width, 640)
    wait(3s)
    for part in ["html", ".words", ".kind", ".entries", ".album"] {
      expect not tab.overflows_horizontally(css(part))
    }
  }
}
