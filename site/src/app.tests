// The whole book, played from the cover.
import test_tabs { css, wait }
import ./rules/habits { Kind }
import ./test_helpers/playing { hand_over, open_book, stay_quiet, stay_quiet_until }

with test_tabs

test "the example in README.md runs as it's shown" {
  tab = open_book()
  tab.click("Advise: Two odd wool socks")
  expect tab.is_visible("She learns: “Dress for the day I’m going to have.”")
  expect tab.is_visible("Your advice helped. On balance, she would ask you about clothes.")
  tab.click("Turn the page")
  expect tab.texts(css("#scene-title")) == ["Three Ways to the Park"]
}

test "you can hand everything over in the first scene, and she rides on without you" {
  tab = open_book()
  for kind in reverse Kind.all { hand_over(tab, kind.name) }
  expect tab.texts(css(".news p")).map(news => news.cut_last(' ').1 else "")
    == ["clothes.", "friends.", "routes.", "money.", "time."]
  stay_quiet_until(tab, "Seven in the Morning")
  wait(3m)
  expect tab.texts(css("#scene-title")) == ["She Doesn’t Call"]
  expect tab.attribute(css(".road .runner"), "style") == "left: 0%;"
  expect tab.attribute(css(".road .rider"), "style") == "left: 100%;"
  expect tab.texts(css("#album .prose"))
    == ["You handed over everything before she had to take it."]
  expect tab.texts(css(".lifeline small")) == List.filled(5, "hers at 3")
  expect tab.texts(css(".figures strong")) == ["0 of 5", "23", "0 of 5"]
}

test "a whole childhood can be played from the cover, as the menu shrinks" {
  tab = open_book()
  var verbs = List<Int>(), held = List<Int>()
  for _ in 0..20 {
    verbs.push(tab.count(css(".words button")))
    held.push(tab.count(css(".kind:not(.hers)")))
    expect tab.count(css(".picture .spot")) == 3
    stay_quiet(tab)
    tab.click("Turn the page")
  }

  expect verbs == [7, 7, 7, 7, 7, 7, 7, 7, 7, 7, 7, 4, 7, 7, 7, 4, 4, 4, 4, 4]
  expect held == [5, 5, 5, 5, 5, 5, 5, 5, 5, 4, 4, 3, 3, 3, 2, 2, 1, 1, 0, 0]
  expect tab.count(css("button")) == 0
  wait(3m)
  expect tab.texts(css("#scene-title")) == ["She Doesn’t Call"]
}

test "no run of clicks and reloads breaks the page" {
  set_time_limit(120s)
  tab = open_book()
  tab.run_random_steps(150)
}
