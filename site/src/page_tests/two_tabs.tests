// Tabs share one childhood, and each may change only the childhood that it showed you.
import json
import test_tabs { css, open_tab, wait }
import ../rules/game { Game }
import ../rules/parents { Parent }
import ../session { Daughter, Saved }
import ../test_helpers/playing {
  hand_over, hand_over_warning_against, open_book, raise_another, stay_quiet_until, take_that_back,
}
import ../test_helpers/saves { open_after, saved_in, saved_text, write_save }

with test_tabs

test "two tabs raise the same daughter" {
  one = open_book()
  other = open_tab("/")
  one.click("Advise: Two odd wool socks")
  other.click("Turn the page")
  expect one.texts(css("#scene-title")) == ["Three Ways to the Park"]
}

test "two tabs share one step back" {
  one = open_book()
  other = open_tab("/")
  one.click("Stay quiet")
  one.click("Produce the spare pair")
  expect one.is_visible(take_that_back)
  one.click("Start over")
  other.click(take_that_back)
  expect not one.is_visible("Keep it") and not one.is_visible(take_that_back)
  one.click("Stay close, and let her feel it")
  expect other.is_visible(take_that_back)
}

test "a reload or a second tab neither costs you the step back, nor gives you another" {
  tab = open_book()
  tab.click("Stay quiet")
  tab.click("Produce the spare pair")
  tab.reload()
  tab.click(take_that_back)
  tab.reload()
  for each_tab in [tab, open_tab("/")] {
    expect each_tab.texts(css(".wobble button"))
      == ["Produce the spare pair", "Stay close, and let her feel it"]
    expect not each_tab.is_visible(take_that_back)
  }
}

test "the offer of a kind is withdrawn if she takes it meanwhile, and you can be asked again" {
  one = open_after(:quiet, game => game.scene == :volcano)
  other = open_tab("/")
  one.click("Hand over clothes")
  stay_quiet_until(other, "The Sign-Up Sheets")
  expect not one.is_visible("Let go")
  expect one.texts(css("#card-clothes .holder")) == ["She took it at 9"]
  hand_over(one, "money")
  expect other.texts(css("#card-money .holder")) == ["You handed it over at 9"]
}

test "a question about one daughter doesn't cost you the next, or any of her kinds" {
  (question, yes) = each(("Start over", "Forget it, and start over"), ("Hand over money", "Let go"))
  one = open_book()
  other = open_tab("/")
  one.click(question)
  raise_another(other)
  stay_quiet_until(other, "The Sandbox")
  if one.is_visible(yes) { one.click(yes) }
  expect other.texts(css(".side-of-page h2")) == ["Yours 5", "Jo’s 0"]
  expect other.texts(css("#scene-title")) == ["The Sandbox"]
}

test "of two tabs that each have a warning picked, only the first to let go gives it" {
  one = open_book()
  other = open_tab("/")
  one.click("Hand over clothes")
  one.click(css(".saying small", text: "The sparkly party socks"))
  hand_over_warning_against(other, "clothes", "Two odd wool socks")
  expect not one.is_visible("Let go")
  expect one.texts(css(".parting-words q")) == ["Don’t let the weather tell you what to wear."]
}

// Each way of writing to the save, and the buttons that it takes.
table Deed      | presses: List<Text> {
  beginning     | ["Take hold of the seat"]
  advising      | ["Advise: Go and meet the snail"]
  handing_over  | ["Hand over money", "Let go"]
  taking_back   | [take_that_back]
  starting_over | ["Start over", "Forget it, and start over"]
  raising_again | ["Raise another", "Forget it, and start over"]
}

fn Deed.is_offered(self, game: Game) -> Bool {
  if self == :raising_again { game.stage == :over } else { game.scene == :sandbox }
}

type OtherTab = forgot_her | began_again | played_on | went_back | played_and_went_back

fn OtherTab.leaves(self, shown: Saved) -> Saved {
  match self {
    :forgot_her => Saved {}
    :began_again => Saved { ..shown, daughter: Daughter { name: "Jo", coloring: :fair } }
    :played_on => Saved { ..shown, moves: shown.moves + [:hand_over(:time)] }
    :went_back => Saved {
      ..shown,
      moves: shown.moves[..shown.moves.size - 1],
      has_just_gone_back: true,
    }
    :played_and_went_back => Saved { ..shown, has_just_gone_back: true }
  }
}

test "a press changes nothing that another tab has saved since you looked" {
  deed = Deed.all[each(0..Deed.all.size)]
  other = OtherTab.all[each(0..OtherTab.all.size)]
  is_heard = each(true, false)

  // Only a question can still be on the page once the page has heard.
  if is_heard and deed.presses.size == 1 { return }

  // A save that's newer than the cover is one that has a daughter in it.
  if deed == :beginning and other != :began_again { return }

  tab = if deed == :beginning {
    open_tab("/")
  } else {
    open_after(:quiet, game => deed.is_offered(game))
  }

  newer = other.leaves(if deed == :beginning { Saved {} } else { saved_in(tab) })
  last_press = deed.presses[deed.presses.size - 1]
  if deed.presses.size == 2 { tab.click(deed.presses[0]) }
  expect tab.is_visible(last_press)
  write_save(tab, newer, is_heard: is_heard)
  if not is_heard or tab.is_visible(last_press) { tab.click(last_press) }
  expect saved_text(tab) == json.encode(newer)
}

test "two tabs don't make her day go twice as fast" {
  tab = open_after(:quiet, game => game.scene == :sleet)
  other = open_tab("/")
  wait(20s)
  expect tab.texts(css("#scene-title")) == ["Half Past Eight"]
  expect other.texts(css("#scene-title")) == ["Half Past Eight"]
  expect tab.count(css(".diary li")) == 1
}

test "the clock doesn't stop in a tab that has missed a save" {
  tab = open_after(:quiet, game => game.scene == :tram)
  daughter = Daughter { name: "Jo", coloring: :fair }
  newer = Saved { daughter, moves: Parent.wise.moves_until(game => game.scene == :tram) }
  write_save(tab, newer, is_heard: false)
  wait(3m)
  expect tab.texts(css("#scene-title")) == ["She Calls for Help"]
}

test "a question that was left open doesn't bring its buttons into the last chapter" {
  tab = open_after(:quiet, game => game.scene == :exam and game.stage != :deciding)
  other = open_tab("/")
  tab.click("Start over")
  other.click("Turn the page")
  expect tab.texts(css("#scene-title")) == ["Seven in the Morning"]
  expect tab.count(css("button")) == 0
}
