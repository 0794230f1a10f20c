// Later scenes, as a parent reads them after making or missing an earlier pick.
import test_tabs { BrowserTab, css, wait }
import ./test_helpers/playing { advise, open_book, stay_quiet_until }

with test_tabs

fn prose(tab: BrowserTab) -> Text { tab.texts(css(".prose")).join(" ") }

fn setup_of(tab: BrowserTab, title: Str) -> Text {
  stay_quiet_until(tab, title)
  prose(tab)
}

fn watch_until_five(tab: BrowserTab) {
  stay_quiet_until(tab, "Seven in the Morning")
  wait(55s)
  expect tab.texts(css("#scene-title")) == ["Five O’Clock"]
}

test "left to herself she misses Theo at four, but finds Amara and keeps the band" {
  tab = open_book()
  volcano = setup_of(tab, "Theo and the Volcano")
  expect volcano.contains("Theo") and not volcano.contains("sandbox")
  expect setup_of(tab, "Across Town")
    == "Amara of the octopuses is having a swimming party at two, on the far side of town. She has"
      + " never gone that far on her own, and has mentioned this several times."
  expect setup_of(tab, "What She Said to Amara")
    == "It was a joke, and it got a laugh, and it was about something Amara had told nobody else."
      + " That was six days ago. The cereal is lasting twice as long."
  watch_until_five(tab)
  expect prose(tab)
    == "She has an essay due tomorrow and a band to rehearse with, and her new boss wonders whether"
      + " she could possibly stay until ten."
}

// Choosing for her at four makes friends hers at nine, so only one of these picks can be yours.
test "after the snail and the library, Theo is an old friend and Amara is a new one" {
  chooses_at_four = each(true, false)
  tab = open_book()
  stay_quiet_until(tab, "The Sandbox")
  tab.click("{if chooses_at_four { "Choose for her" } else { "Advise" }}: Go and meet the snail")
  expect setup_of(tab, "Theo and the Volcano").contains("Theo from the sandbox")
  advise(tab, "Tell him that she’s furious")
  stay_quiet_until(tab, "Where to Sit")
  expect tab.is_visible("Choose for her: Eat in the library") == not chooses_at_four
  tab.click("{if chooses_at_four { "Advise" } else { "Choose for her" }}: Eat in the library")
  expect tab.texts(css(".decided strong")) == ["Eat in the library"]

  pool = setup_of(tab, "Across Town")
  expect pool.contains("new friend Amara") and not pool.contains("octopus")
  quarrel = setup_of(tab, "What She Said to Amara")
  expect quarrel.contains("six days ago") and not quarrel.contains("cereal")
  advise(tab, "Act as if nothing happened")
  expect prose(tab).contains("marked as read") and not prose(tab).contains("octopus")
}

test "after the practice pad, she has no band to rehearse with" {
  tab = open_book()
  stay_quiet_until(tab, "A Real Drum Kit")
  advise(tab, "Stick with the practice pad")
  expect prose(tab).contains("The band finds a drummer with drums.")
  watch_until_five(tab)
  expect prose(tab).contains("essay") and prose(tab).contains("her new boss")
  expect not prose(tab).contains("band") and not prose(tab).contains("rehearse")
  wait(9s)
  expect prose(tab)
    == "Her heart pounds. Her boss says, “Sure,” and asks somebody else. That’s all that happens."
}
