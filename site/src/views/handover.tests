import test_tabs { BrowserTab, css }
import ../test_helpers/playing { hand_over, hand_over_warning_against, open_book, stay_quiet_until }
import ../test_helpers/saves { open_after, saved_text }

with test_tabs

fn warnings_on_cards(tab: BrowserTab) -> List<Text> { tab.texts(css(".parting-words q")) }

test "in the first scene clothes has three warnings, and money can go without one" {
  tab = open_book()
  tab.click("Hand over clothes")
  expect tab.texts(css(".saying")) == [
    "Don’t pick a thing just because it’s pretty. The sparkly party socks",
    "Don’t dress to please the grown-ups. The gray pair that matches",
    "Don’t let the weather tell you what to wear. Two odd wool socks",
  ]
  tab.click("Not yet")
  tab.click("Hand over money")
  expect tab.count(css("dialog input")) == 0 and tab.has_text(css("dialog"), "nothing to warn her")
  tab.click("Let go")
  expect tab.texts(css(".kind.hers h3")) == ["Money"] and warnings_on_cards(tab).is_empty()
}

test "by the skates money has five warnings, and only the wand is marked as felt" {
  tab = open_after(:quiet, game => game.scene == :skates)
  tab.click("Hand over money")
  expect tab.texts(css(".saying small")) == [
    "The wand that lights up",
    "Take it home to the pig",
    "One ride on the carousel",
    "Get an advance, and skate today",
    "Fill a jar for six weeks",
  ]
  expect tab.texts(css(".saying:has(.felt) small")) == ["The wand that lights up"]
}

test "a result that she was spared, or that you chose, isn't marked as felt" {
  tab = open_after(each(:rescuer, :controlling), game => game.scene == :skates)
  tab.click("Hand over money")
  expect tab.count(css(".saying")) == 5 and tab.count(css(".felt")) == 0
}

test "backing out changes nothing, and forgets the warning that you had picked" {
  tab = open_book()
  saved = saved_text(tab)
  tab.click("Hand over clothes")
  tab.click(css(".saying small", text: "The sparkly party socks"))
  if each(true, false) { tab.click("Not yet") } else { tab.press("escape") }
  expect saved_text(tab) == saved and tab.is_focused("Hand over clothes")
  hand_over(tab, "clothes")
  expect tab.texts(css(".kind.hers h3")) == ["Clothes"] and warnings_on_cards(tab).is_empty()
}

test "her card carries the warning, and there's no way to give another" {
  tab = open_book()
  hand_over_warning_against(tab, "clothes", "The gray pair that matches")
  tab.reload()
  expect tab.texts(css("#card-clothes q")) == ["Don’t dress to please the grown-ups."]
  expect warnings_on_cards(tab).size == 1 and tab.count(css("#card-clothes button")) == 0
  expect tab.texts(css("#card-clothes .holder")) == ["You handed it over at 3"]
}

test "the page says that the chance can be lost, for as long as any kind is yours" {
  tab = open_book()
  for title in ["The Sock Drawer", "Getting Home"] {
    stay_quiet_until(tab, title)
    expect tab.has_text(css(".last-chance"), "If she takes it first, the chance is gone.")
  }

  stay_quiet_until(tab, "What She Said to Amara")
  expect tab.count(css(".last-chance")) == 0
}

test "a warning can be given by the keyboard alone" {
  tab = open_book()
  tab.resize(1280, 800)
  tab.press_in("Hand over clothes", "enter")
  tab.press("enter")
  expect tab.is_focused("No warning") and tab.is_checked("No warning")
  for pressed in ["down", "down", "tab", "tab"] { tab.press(pressed) }
  expect tab.is_focused("Let go")
  tab.press("enter")
  expect warnings_on_cards(tab) == ["Don’t dress to please the grown-ups."]
  expect tab.is_focused(css("#scene-title"))
}
