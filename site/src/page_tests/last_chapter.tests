// The last chapter: its clock, that it has nothing to press, and its endings.
import random
import test_tabs { css, wait }
import ../rules/parents { Parent }
import ../session { Daughter, Saved }
import ../test_helpers/saves { open_after, saved_in, write_save }

with test_tabs

test "her day goes by on its own, by what she has felt" {
  tab = open_after(:quiet, game => game.scene == :sleet)
  wait(8s)
  expect tab.is_visible("There’s nothing for you to press. Watch.")
  wait(2s)
  expect tab.texts(css(".result .thinking"))
    == ["She remembers being 3: “Pretty isn’t the same as warm.”"]
  wait(75s)
  expect tab.texts(css(".diary strong")) == [
    "The interview blazer",
    "Ask the woman at the flower stall",
    "A spoke key and an hour",
    "“Not tonight, sorry”",
    "“That smells terrible. Can I help?”",
  ]
  expect tab.texts(css(".diary small"))
    == ["So-so", "Went well", "Went well", "Went well", "Went well"]
  expect tab.texts(css(".diary p"))[0] == "She arrives damp and correct."
}

test "you're in the picture until she leaves home, and not after" {
  tab = open_after(:quiet, game => game.scene == :exam and game.stage != :deciding)
  expect tab.count(css(".walker.you")) == 1
  tab.click("Turn the page")
  always(() => tab.count(css(".walker.you")) == 0, () => wait(90s))
}

test "her day waits for a hidden tab, and survives a reload" {
  tab = open_after(:quiet, game => game.scene == :tram)
  tab.hide()
  wait(10m)
  tab.show()
  tab.reload()
  expect tab.texts(css("#scene-title")) == ["Half Past Eight"]
  tab.hide()
  wait(1m)
  tab.show()
  wait(10s)
  expect tab.texts(css(".decided strong")) == ["Ask the woman at the flower stall"]
}

test "a scene is still there after you've looked away for a few seconds" {
  tab = open_after(:quiet, game => game.scene == :tram)
  tab.hide()
  wait(8s)
  tab.show()
  wait(2s)
  expect tab.is_visible("There’s nothing for you to press. Watch.")
}

// Five scenes of two pages each, then the phone, and then her last word.
const seconds_to_read = [9, 9, 9, 9, 9, 9, 9, 9, 9, 9, 11, 40]

test "however you come and go, you get each page's whole time, and her day ends" {
  set_time_limit(120s)
  var dice = random.new(each(0..8))
  tab = open_after(:quiet, game => game.scene == :sleet)
  moves_at_home = saved_in(tab).moves.size
  var is_watching = true, page = 0, seconds_watched = 0

  // This parent seldom watches for 40 seconds together, so the last page can take many tries.
  for _ in 0..4000 {
    if page == seconds_to_read.size { break }
    if dice.below(if is_watching { 12 } else { 4 }) == 0 {
      is_watching = not is_watching
      if is_watching { tab.show() } else { tab.hide() }
    } else if dice.below(40) == 0 {
      daughter = Daughter { name: "Jo {page}", coloring: :fair }
      write_save(tab, Saved { ..saved_in(tab), daughter }, is_heard: false)
    }

    wait(1s)
    if is_watching { seconds_watched += 1 }
    if saved_in(tab).moves.size > moves_at_home + page {
      expect is_watching and seconds_watched >= seconds_to_read[page]
      page += 1
      seconds_watched = 0
    }
  }

  expect tab.is_visible("Look back")
}

const any_control = "button, a, input, select, summary"

test "there isn't a single control from the first scene of the chapter to its last word" {
  tab = open_after(:patient, game => game.scene == :exam and game.stage != :deciding)
  expect tab.count(css(any_control)) > 0
  tab.click("Turn the page")
  always(() => tab.count(css(any_control)) == 0, () => wait(138s))
  expect tab.texts(css("#scene-title")) == ["She Calls"]
}

const save_failure = "Your changes couldn't be saved on this device."

test "the page says that it couldn't save, and still has nothing to press" {
  tab = open_after(:quiet, game => game.scene == :exam and game.stage != :deciding)
  tab.set_storage_full(true)
  tab.click("Turn the page")
  expect tab.is_visible("There’s nothing for you to press. Watch.")
  expect tab.screen().contains(save_failure) and tab.count(css("button")) == 0
  wait(3m)
  expect tab.texts(css("#scene-title")) == ["She Doesn’t Call"] and tab.is_visible("Look back")
}

// The first of these moves is her choice in "The Night Before", and the last ends the story.
test "whenever storage fills, the chapter says so from then on, and has no controls" {
  set_time_limit(120s)
  saves_left = each(0..2 + seconds_to_read.size)
  tab = open_after(:patient, game => game.scene == :exam)
  for made, press in ["Stay quiet", "Turn the page"] {
    tab.set_storage_full(made >= saves_left)
    tab.click(press)
  }

  for page, seconds in seconds_to_read {
    expect tab.screen().contains(save_failure) == (2 + page > saves_left)
    tab.set_storage_full(2 + page >= saves_left)
    always(() => tab.count(css(any_control)) == 0, () => wait(1s * (seconds - 1)))
    wait(1s)
  }

  expect tab.is_visible("Look back") and tab.screen().contains(save_failure)
}

const six_endings: List<(Parent, Text, Text)> = [
  (:patient, "She Calls", "you were right about clothes, friends, routes, money and time."),
  (:wise, "She Calls for Help", "you were right about clothes, friends, routes, money and time."),
  (:fashionable, "She Sends a Picture", "you were right about clothes, at least."),
  (:fussing, "She Almost Calls", "you were right about clothes, at least."),
  (:foolish, "She Doesn’t Call", "and of how they turned out."),
  (:rescuer, "She Puts the Phone Down", "finds that she doesn’t know."),
]

test "each of the six endings can be reached, and isn't given away early" {
  (parent, title, thought) = six_endings[each(0..6)]
  tab = open_after(parent, game => game.stage == :by_the_phone)
  expect tab.texts(css("#scene-title")) == ["Ten at Night"]
  expect tab.has_text(css(".thinking"), thought)
    and tab.count(css(".connection, .note, .retelling")) == 0
  is_good_day = parent is :patient | :fashionable | :foolish
  expect tab.has_text(css(".prose"), if is_good_day { "a good day" } else { "went wrong" })
  wait(12s)
  expect tab.texts(css("#scene-title")) == [title] and tab.count(css(".retelling")) == 1
  expect (tab.count(css(".connection")) == 1) == (parent is :patient | :wise)
  expect (tab.count(css(".note")) == 1) == (parent is :fashionable | :fussing)
}

test "the last picture says what she decided, and the ending stays if you don't raise another" {
  tab = open_after(:quiet, game => game.stage == :by_the_phone)
  expect tab.texts(css("#scene-title")) == ["Ten at Night"]
  expect tab.name_of(css(".evening")) == "Two lit rooms, far apart. She is looking at her phone."
  wait(1m)
  expect tab.is_visible("Looking back") and not tab.is_visible("Start over")
  expect tab.name_of(css(".evening")) == "Two rooms far apart, with only stars between them."
  expect tab.texts(css("#chapter")) == ["The End"]
  tab.click("Raise another")
  expect tab.is_visible("Start over?")
  tab.press("escape")
  expect tab.texts(css("#scene-title")) == ["She Doesn’t Call"] and tab.is_focused("Raise another")
}
