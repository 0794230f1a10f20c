import test_tabs { css, wait }
import ../rules/parents { Parent, is_over }
import ../rules/replay { replay }
import ../test_helpers/saves { open_after, open_with }

with test_tabs

test "the album opens only after her last word, and adds up the childhood" {
  tab = open_after(:wise, game => game.stage == :last_word)
  wait(39s)
  expect not tab.is_visible("Looking back")
  wait(2s)
  tab.click("Look back")
  expect tab.is_focused(css("#album-title"))

  // She felt the 15 good habits that come up in childhood, and then three mistakes on her own.
  expect tab.texts(css(".figures strong")) == ["5 of 5", "18", "3 of 5"]
  expect tab.has_text(css(".figures"), "3 of them the hard way")
  tab.click("Raise another")
  tab.click("Forget it, and start over")
  expect tab.is_visible("Take hold of the seat")
}

test "the chart shows when each kind crossed, and your part in each scene" {
  tab = open_after(:controlling, is_over)
  expect tab.texts(css(".lifeline small"))
    == ["hers at 7", "hers at 9", "hers at 9", "hers at 11", "hers at 13"]
  expect tab.count(css(".mark")) == 25
  expect tab.attribute(css("#lifeline-money .mark:nth-of-type(2)"), "aria-label")
    == "Age 8: Fill a jar for six weeks. You chose. Went well."
  expect tab.attribute(css("#lifeline-money .mark:nth-of-type(3)"), "aria-label")
    == "Age 12: Twelve mystery boxes. You stayed quiet. Went badly."

  // Eleven is halfway from three to nineteen.
  expect (tab.attribute(css("#lifeline-money .years"), "style") else "").contains("50%")
  expect (tab.attribute(css("#lifeline-clothes .mark:nth-of-type(3)"), "style") else "").contains(
    "50%"
  )
}

test "it says what you handed over and what she took" {
  expect letting_go(replay([])) == "You handed nothing over. She took it all anyway."
  expect letting_go(replay([:hand_over(:time), :hand_over(:friends)]))
    == "You handed over friends and time. She took clothes, routes and money."
  expect letting_go(replay(Kind.all.map(kind => :hand_over(kind))))
    == "You handed over everything before she had to take it."
}

test "the chart tells a rescue from a fall, and both from her day alone" {
  tab = open_after(:rescuer, is_over)
  expect tab.count(css(".mark[aria-label*='You stepped in']")) == 10
  expect tab.count(css(".mark[aria-label*='You weren’t there']")) == 5
}

test "the chart marks a warning at its handover, and the picks that it turned" {
  tab = open_with(Parent.quiet.moves_with_warnings([
    (:socks, :ignoring_weather), (:hike, :borrowing),
  ]))
  expect tab.count(css(".flag")) == 2 and tab.count(css(".mark")) == 25
  expect tab.attribute(css("#lifeline-money .flag"), "aria-label")
    == "Age 11: You warned her, “Don’t spend what you haven’t got.”"
  expect (tab.attribute(css("#lifeline-money .flag"), "style") else "").contains("50%")

  // She had already felt the advance, so only the warning about clothes turned her.
  expect tab.count(css(".turned")) == 3
  expect [1, 3, 5].map(
    nth => tab.attribute(css("#lifeline-clothes .turned:nth-of-type({nth})"), "aria-label") else ""
  )
    == [
      "Age 3: The gray pair that matches. You stayed quiet. Your warning turned her. So-so.",
      "Age 11: Your old raincoat, cut down. You stayed quiet. Your warning turned her. Went well.",
      "Age 19: Boots, and two odd wool socks. You weren’t there. Your warning turned her. Went well.",
    ]
  expect tab.has_text(css(".legend"), "You warned her")
}

test "a childhood with no warnings has none on its chart" {
  tab = open_after(:wise, is_over)
  expect tab.count(css(".flag, .turned")) == 0 and not tab.has_text(css(".legend"), "warn")
}
