import test_tabs { css, wait }
import ../test_helpers/playing { hand_over, open_book, stay_quiet_until, take_that_back }
import ../test_helpers/saves { open_after }

with test_tabs

test "everything starts on your side" {
  tab = open_book()
  expect tab.texts(css(".side-of-page h2")) == ["Yours 5", "Wren’s 0"]
  expect tab.texts(css(".holder"))
    == ["Yours until 9", "Yours until 11", "Yours until 13", "Yours until 15", "Yours until 17"]
}

test "handing a kind over takes its choices off the menu, for good" {
  tab = open_book()
  expect tab.count(css(".options .choose")) == 3
  hand_over(tab, "clothes")
  expect tab.texts(css(".news p"))
    == ["Anything in the whole drawer? You have handed over clothes."]
  tab.reload()
  expect tab.texts(css(".kind.hers h3")) == ["Clothes"]
  expect tab.texts(css(".side-of-page h2")) == ["Yours 4", "Wren’s 1"]
  expect tab.count(css(".options .choose")) == 0 and tab.count(css(".options .advise")) == 3
  expect not tab.is_visible("Hand over clothes") and tab.is_visible("Hand over money")
  tab.click("Stay quiet")
  expect tab.is_visible("Turn the page") and not tab.is_visible("Produce the spare pair")
}

test "thinking better of a handover changes nothing" {
  tab = open_book()
  tab.click("Hand over money")
  tab.click("Not yet")
  tab.click("Hand over money")
  tab.press("escape")
  expect tab.count(css(".kind.hers")) == 0
}

test "she takes a kind that you hold on to, and says so once" {
  tab = open_book()
  tab.click("Choose for her: Two odd wool socks")
  expect tab.texts(css("#card-clothes .holder")) == ["Yours until 7"]
  stay_quiet_until(tab, "No Training Wheels")
  expect tab.count(css(".kind.hers")) == 0
  stay_quiet_until(tab, "Picture Day")
  expect tab.texts(css(".news p")) == ["I can dress MYSELF. She has taken over clothes."]
  expect tab.texts(css(".kind.hers .holder")) == ["She took it at 7"]
  expect tab.count(css(".options .choose")) == 0
  stay_quiet_until(tab, "The Yellow Skates")
  expect tab.count(css(".news p")) == 0
}

// What she says when she's handed each kind, and when she takes it.
table lines(kind: Kind) -> (Str, Str) {
  :clothes => ("Anything in the whole drawer?", "I can dress MYSELF.")
  :friends => ("Anyone I like?", "You don’t get to pick my friends.")
  :routes  => ("I get to go in front?", "You don’t have to come with me.")
  :money   => ("To keep? For whatever?", "It’s my money.")
  :time    => ("So when is bedtime? Oh. I say?", "I know what time it is.")
}

test "what she says when you hand a kind over fits the kind, and that it's a gift" {
  kind = Kind.all[each(0..Kind.all.size)]
  tab = open_book()
  hand_over(tab, kind.name)
  expect tab.texts(css(".news p")) == ["{lines(kind).0} You have handed over {kind.name}."]
}

test "what she says when she takes a kind fits the kind, and that she's taking it" {
  kind = Kind.all[each(0..Kind.all.size)]
  tab = open_after(:quiet, game => game.scene.age == kind.due_age)
  expect tab.texts(css(".news p")) == ["{lines(kind).1} She has taken over {kind.name}."]
}

test "a card really crosses the page, on a laptop and on a phone" {
  width = each(1280, 390)
  tab = open_book()
  tab.resize(width, 800)
  hand_over(tab, "time")
  wait(3s)
  middle = F64(width) / 2.0
  expect tab.bounding_box(css("#card-time")).x > middle
  expect tab.bounding_box(css("#card-money")).x < middle
}

test "a kind that she already wants goes at the next page" {
  tab = open_after(:controlling, game => game.scene == :volcano)
  tab.click("Choose for her: Tell him that she’s furious")
  expect tab.texts(css(".for-you")) == ["She’ll want friends for herself sooner: any day now."]
  expect tab.texts(css("#card-friends .holder")) == ["Yours, only just"]
  tab.click("Turn the page")
  expect tab.texts(css("#card-friends .holder")) == ["She took it at 9"]
}

test "no card can be handed over while you could still put a result right" {
  tab = open_book()
  tab.click("Stay quiet")
  expect tab.is_visible("You could still put this right.") and tab.count(css(".kind button")) == 0
  tab.click("Produce the spare pair")
  expect tab.texts(css(".kind button")) == List.filled(5, "Hand over")
}

test "once you hand over a kind that you have just chosen in, she no longer wants it sooner" {
  tab = open_book()
  tab.click("Choose for her: Two odd wool socks")
  expect tab.is_visible("She’ll want clothes for herself sooner: at 7.")
  hand_over(tab, "clothes")
  expect tab.has_text(css(".decided"), "You chose for her")
  expect tab.texts(css(".changes li")) == ["She puts it down to you, and learns nothing."]
  expect tab.texts(css(".tag")) == ["Age 3 · Clothes · hers to decide"]
  expect tab.texts(css("#card-clothes .holder")) == ["You handed it over at 3"]
}

test "she can take two kinds on one turn of the page, and says so of each" {
  tab = open_book()
  stay_quiet_until(tab, "Theo and the Volcano")
  tab.click("Choose for her: Tell him that she’s furious")
  tab.click("Turn the page")
  expect tab.texts(css("#scene-title")) == ["The Sign-Up Sheets"]
  expect tab.texts(css(".news p")) == [
    "I can dress MYSELF. She has taken over clothes.",
    "You don’t get to pick my friends. She has taken over friends.",
  ]
  expect tab.texts(css(".side-of-page h2")) == ["Yours 3", "Wren’s 2"]
  expect not tab.is_visible(take_that_back)
}
