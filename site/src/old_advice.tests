// What she makes of advice that you gave in an earlier scene.
import test_tabs { BrowserTab, css, wait }
import ./test_helpers/playing { advise, open_book, stay_quiet_until }

with test_tabs

fn leaning_and_why(tab: BrowserTab) -> List<Text> { tab.texts(css(".leaning strong, .thinking")) }

test "advice that let her down doesn't draw her back, though you can give it again" {
  tab = open_book()
  stay_quiet_until(tab, "A Card for Grandma")
  tab.click("Advise: Cartoons first, card later")
  tab.click("Make it yourself tonight")
  stay_quiet_until(tab, "The Sign-Up Sheets")
  advise(tab, "Only drums, and four empty days")
  stay_quiet_until(tab, "Three Whole Weeks")
  expect leaning_and_why(tab) == [
    "The potato clock from the kit",
    "It’s nearest to hand, and she has never felt how it turns out.",
  ]
  tab.click("Advise: Wait for a really good idea")
  expect tab.texts(css(".decided strong, .thinking"))
    == ["Wait for a really good idea", "She’s willing to take your word for it."]
}

test "she still goes by your old advice for another habit of the same kind" {
  tab = open_book()
  stay_quiet_until(tab, "Three Ways to the Park")
  advise(tab, "Through the gap in the hedge")
  stay_quiet_until(tab, "No Training Wheels")
  advise(tab, "Walk the pond loop, then ride it")
  expect tab.has_text(css(".for-you"), "She wishes she had listened.")
  stay_quiet_until(tab, "Getting Home")
  expect leaning_and_why(tab)
    == ["The last train, looked up first", "She remembers something that you said years ago."]
}

test "what you said at eighteen isn't years ago at nineteen" {
  tab = open_book()
  stay_quiet_until(tab, "A Card for Grandma")
  advise(tab, "Cartoons first, card later")
  stay_quiet_until(tab, "The Sign-Up Sheets")
  tab.click("Choose for her: Only drums, and four empty days")
  stay_quiet_until(tab, "Three Whole Weeks")
  tab.click("Choose for her: Plant one bean tonight")
  stay_quiet_until(tab, "The Night Before")
  advise(tab, "Skim the summary, and fret")
  tab.click("Turn the page")
  wait(64s)
  expect tab.texts(css(".decided strong, .thinking"))
    == ["Stay an hour, and skimp the essay", "She remembers something that you said last year."]
}

test "advice that she never took isn't said to have let her down" {
  tab = open_book()
  stay_quiet_until(tab, "Birthday Money")
  advise(tab, "Twelve mystery boxes")
  expect tab.has_text(css(".for-you"), "She was right not to listen.")
  stay_quiet_until(tab, "A Real Drum Kit")
  advise(tab, "Stick with the practice pad")
  expect tab.texts(css(".thinking"))
    == ["She has done better without your advice here before, so she isn’t listening."]
}
