import test_tabs { css, wait }
import ./rules/habits { Kind }
import ./story/first_chapter
import ./test_helpers/playing { hand_over, open_book, stay_quiet, stay_quiet_until }
import ./test_helpers/saves { open_after }

with test_tabs

test "choosing for her goes smoothly, and teaches her nothing" {
  tab = open_book()
  expect tab.texts(css(".tag")) == ["Age 3 · Clothes · yours to decide"]
  tab.click("Choose for her: Two odd wool socks")
  expect tab.texts(css(".outcome")) == ["Went well"]
  expect tab.texts(css(".changes li")) == [
    "She puts it down to you, and learns nothing.",
    "She’ll want clothes for herself sooner: at 7.",
  ]
  tab.click("Turn the page")
  expect tab.is_focused(css("h2", text: "Three Ways to the Park"))
}

test "good advice teaches her, and earns her trust" {
  tab = open_book()
  tab.click("Advise: Two odd wool socks")
  expect tab.texts(css(".changes li")) == [
    "She learns: “Dress for the day I’m going to have.”",
    "Your advice helped. On balance, she would ask you about clothes.",
  ]
}

test "bad advice is held against you, even if you then rescue her" {
  tab = open_book()
  tab.click("Advise: The sparkly party socks")
  expect tab.count(css(".raincloud")) == 1
  tab.click("Produce the spare pair")
  expect tab.count(css(".raincloud")) == 0
  expect tab.texts(css("#notes-clothes li"))
    == ["At 3 you advised The sparkly party socks. That counts against you."]
  expect tab.has_text(css(".result"), "she forgets that she was ever cold")
  expect tab.texts(css(".changes li")) == [
    "She never felt it, so she learns nothing.",
    "Your advice let her down. On balance, she wouldn’t ask you about clothes.",
  ]
}

test "if you stay quiet she does what she was leaning toward, and can be left to feel it" {
  tab = open_book()
  expect tab.texts(css(".leaning strong")) == ["The sparkly party socks"]
  tab.click("Stay quiet")
  expect tab.texts(css(".decided strong")) == ["The sparkly party socks"]
  expect not tab.is_visible("Turn the page")
  tab.click("Stay close, and let her feel it")
  expect tab.texts(css(".changes li")) == ["She learns: “Pretty isn’t the same as warm.”"]
  expect tab.is_visible("Turn the page")
}

test "the picture rings the option that she leans to, and walks her to the one that's picked" {
  tab = open_book()
  expect tab.attribute(css(".wish"), "cx") == "405"
  tab.click("Advise: Two odd wool socks")
  expect tab.count(css(".picked-2 .sparkles")) == 1 and tab.count(css(".wish")) == 0
  expect (tab.attribute(css(".walker.her"), "style") else "").contains("605px")
}

test "she says which memory she's going by, and doesn't learn it twice" {
  tab = open_after(:wise, game => game.scene == :lunch)
  expect tab.texts(css(".leaning strong")) == ["Ask about the octopuses"]
  expect tab.attribute(css(".wish"), "cx") == "705"
  expect tab.texts(css(".thinking"))
    == ["She remembers being 4: “Somebody else is on their own too.”"]
  tab.click("Advise: Eat in the library")
  expect tab.has_text(
    css(".decided"),
    "She heard you out, and chose otherwise: Ask about the octopuses",
  )
  expect tab.texts(css(".changes li")) == [
    "It’s just as she thought.",
    "She was right not to listen. On balance, she would ask you about friends.",
  ]
}

test "advice that she takes is told with its own result, and a so-so one proves nothing" {
  tab = open_book()
  tab.click("Advise: The gray pair that matches")
  expect tab.has_text(css(".decided"), "You advised it, and she chose it: The gray pair")
  expect tab.texts(css(".thinking")) == ["She’s willing to take your word for it."]
  expect tab.texts(css(".result .prose")) == [first_chapter.socks.options[1].result]
  expect tab.texts(css("#notes-clothes .advice"))
    == ["At 3 you advised The gray pair that matches. That proved nothing."]
}

test "she says when she isn't listening, and the notebook keeps what you said, not what she did" {
  tab = open_after(:foolish, game => game.scene == :photo)
  tab.click("Advise: The white collar")
  expect tab.has_text(css(".decided"), "She heard you out, and chose otherwise: The dinosaur suit")
  expect tab.texts(css(".thinking"))
    == ["Your advice has let her down here before, so she isn’t listening."]
  expect tab.texts(css("#notes-clothes .advice"))[1]
    == "At 7 you advised The white collar. That counts against you."
}

test "she doesn't credit advice that you had to rescue her from, even once she's listening again" {
  tab = open_book()
  tab.click("Advise: The sparkly party socks")
  tab.click("Produce the spare pair")
  stay_quiet_until(tab, "Picture Day")
  tab.click("Advise: The dinosaur suit")
  stay_quiet_until(tab, "The Class Hike")
  expect tab.texts(css(".leaning strong")) == ["The new white jacket"]
  expect tab.texts(css(".thinking"))
    == ["It’s nearest to hand, and she has never felt how it turns out."]
}

test "an advance for the skates costs her six Saturdays, and there's no jar" {
  tab = open_book()
  stay_quiet_until(tab, "The Yellow Skates")
  tab.click("Choose for her: Get an advance, and skate today")
  expect tab.has_text(css(".result"), "six Saturdays with no allowance")
  expect not tab.has_text(css(".result"), "jar")
}

test "you can hand everything over in the first scene, and she rides on without you" {
  tab = open_book()
  for kind in reverse Kind.all { hand_over(tab, kind.name) }
  expect tab.texts(css(".news p")).map(news => news.cut_last(' ').1 else "")
    == ["clothes.", "friends.", "routes.", "money.", "time."]
  stay_quiet_until(tab, "Seven in the Morning")
  wait(3m)
  expect tab.texts(css("#scene-title")) == ["She Doesn’t Call"]
  expect tab.attribute(css(".road .runner"), "style") == "left: 0%;"
  expect tab.attribute(css(".road .rider"), "style") == "left: 100%;"
  expect tab.texts(css("#album .prose"))
    == ["You handed over everything before she had to take it."]
  expect tab.texts(css(".lifeline small")) == List.filled(5, "hers at 3")
  expect tab.texts(css(".figures strong")) == ["0 of 5", "23", "0 of 5"]
}

test "a whole childhood can be played from the cover, as the menu shrinks" {
  tab = open_book()
  var verbs = List<Int>(), held = List<Int>()
  for _ in 0..20 {
    verbs.push(tab.count(css(".words button")))
    held.push(tab.count(css(".kind:not(.hers)")))
    expect tab.count(css(".picture .spot")) == 3
    stay_quiet(tab)
    tab.click("Turn the page")
  }

  expect verbs == [7, 7, 7, 7, 7, 7, 7, 7, 7, 7, 7, 4, 7, 7, 7, 4, 4, 4, 4, 4]
  expect held == [5, 5, 5, 5, 5, 5, 5, 5, 5, 4, 4, 3, 3, 3, 2, 2, 1, 1, 0, 0]
  expect tab.count(css("button")) == 0
  wait(3m)
  expect tab.texts(css("#scene-title")) == ["She Doesn’t Call"]
}

test "no run of clicks and reloads breaks the page" {
  set_time_limit(120s)
  tab = open_book()
  tab.run_random_steps(150)
}
