// What she makes of your advice, in the scene at hand and in later ones, and when she asks for it.
import test_tabs { BrowserTab, css, wait }
import ../story/first_chapter
import ../test_helpers/playing { advise, hand_over, open_book, stay_quiet_until }
import ../test_helpers/saves { open_after }

with test_tabs

test "good advice teaches her, and earns her trust" {
  tab = open_book()
  tab.click("Advise: Two odd wool socks")
  expect tab.texts(css(".changes li")) == [
    "She learns: “Dress for the day I’m going to have.”",
    "Your advice helped. On balance, she would ask you about clothes.",
  ]
}

test "bad advice is held against you, even if you then rescue her" {
  tab = open_book()
  tab.click("Advise: The sparkly party socks")
  expect tab.count(css(".raincloud")) == 1
  tab.click("Produce the spare pair")
  expect tab.count(css(".raincloud")) == 0
  expect tab.texts(css("#notes-clothes li"))
    == ["At 3 you advised The sparkly party socks. That counts against you."]
  expect tab.has_text(css(".result"), "she forgets that she was ever cold")
  expect tab.texts(css(".changes li")) == [
    "She never felt it, so she learns nothing.",
    "Your advice let her down. On balance, she wouldn’t ask you about clothes.",
  ]
}

test "advice that she takes is told with its own result, and a so-so one proves nothing" {
  tab = open_book()
  tab.click("Advise: The gray pair that matches")
  expect tab.has_text(css(".decided"), "You advised it, and she chose it: The gray pair")
  expect tab.texts(css(".thinking")) == ["She’s willing to take your word for it."]
  expect tab.texts(css(".result .prose")) == [first_chapter.socks.options[1].result]
  expect tab.texts(css("#notes-clothes .advice"))
    == ["At 3 you advised The gray pair that matches. That proved nothing."]
}

test "she says when she isn't listening, and the notebook keeps what you said, not what she did" {
  tab = open_after(:foolish, game => game.scene == :photo)
  tab.click("Advise: The white collar")
  expect tab.has_text(css(".decided"), "She heard you out, and chose otherwise: The dinosaur suit")
  expect tab.texts(css(".thinking"))
    == ["Your advice has let her down here before, so she isn’t listening."]
  expect tab.texts(css("#notes-clothes .advice"))[1]
    == "At 7 you advised The white collar. That counts against you."
}

test "she asks where your advice helped, and won't listen where it let her down" {
  tab = open_book()
  tab.click("Advise: Two odd wool socks")
  tab.click("Turn the page")
  tab.click("Advise: Through the gap in the hedge")
  tab.click("Stay close, and let her feel it")
  expect tab.texts(css(".standing"))[..3]
    == ["She asks for your advice", "You haven’t advised her", "She has stopped listening"]

  stay_quiet_until(tab, "No Training Wheels")
  expect tab.count(css(".question")) == 0
  tab.click("Advise: Walk the pond loop, then ride it")
  expect tab.texts(css(".decided strong")) == ["Follow the big kids"]
  tab.click("Stay close, and let her feel it")
  expect tab.texts(css(".for-you"))
    == ["She wishes she had listened. On balance, she wouldn’t ask you about routes."]
  expect tab.texts(css("#card-routes .standing")) == ["She listens, but won’t ask"]
  expect tab.attribute(css("#card-routes .judgment"), "aria-label") == "Judgment: 2 lessons"

  tab.click("Turn the page")
  expect tab.texts(css(".question q")) == ["What do you think I should be in the picture?"]
}

test "she still asks about a kind once it's hers, whether she took it or was handed it" {
  taken = open_after(:wise, game => game.scene == :hike)
  expect taken.texts(css(".tag")) == ["Age 11 · Clothes · hers to decide"]
  expect taken.texts(css(".question q")) == ["Be honest. Is it going to rain?"]
  taken.close()

  handed = open_after(:wise, game => game.scene == :photo)
  hand_over(handed, "clothes")
  expect handed.texts(css(".tag")) == ["Age 7 · Clothes · hers to decide"]
  expect handed.texts(css(".question q")) == ["What do you think I should be in the picture?"]
  handed.click("Advise: The dinosaur suit")
  expect handed.count(css(".question")) == 0
}

test "she doesn't credit advice that you had to rescue her from, even once she's listening again" {
  tab = open_book()
  tab.click("Advise: The sparkly party socks")
  tab.click("Produce the spare pair")
  stay_quiet_until(tab, "Picture Day")
  tab.click("Advise: The dinosaur suit")
  stay_quiet_until(tab, "The Class Hike")
  expect tab.texts(css(".leaning strong")) == ["The new white jacket"]
  expect tab.texts(css(".thinking"))
    == ["It’s nearest to hand, and she has never felt how it turns out."]
}

fn leaning_and_why(tab: BrowserTab) -> List<Text> { tab.texts(css(".leaning strong, .thinking")) }

test "advice that let her down doesn't draw her back, though you can give it again" {
  tab = open_book()
  stay_quiet_until(tab, "A Card for Grandma")
  tab.click("Advise: Cartoons first, card later")
  tab.click("Make it yourself tonight")
  stay_quiet_until(tab, "The Sign-Up Sheets")
  advise(tab, "Only drums, and four empty days")
  stay_quiet_until(tab, "Three Whole Weeks")
  expect leaning_and_why(tab) == [
    "The potato clock from the kit",
    "It’s nearest to hand, and she has never felt how it turns out.",
  ]
  tab.click("Advise: Wait for a really good idea")
  expect tab.texts(css(".decided strong, .thinking"))
    == ["Wait for a really good idea", "She’s willing to take your word for it."]
}

test "she still goes by your old advice for another habit of the same kind" {
  tab = open_book()
  stay_quiet_until(tab, "Three Ways to the Park")
  advise(tab, "Through the gap in the hedge")
  stay_quiet_until(tab, "No Training Wheels")
  advise(tab, "Walk the pond loop, then ride it")
  expect tab.has_text(css(".for-you"), "She wishes she had listened.")
  stay_quiet_until(tab, "Getting Home")
  expect leaning_and_why(tab)
    == ["The last train, looked up first", "She remembers something that you said years ago."]
}

test "what you said at eighteen isn't years ago at nineteen" {
  tab = open_book()
  stay_quiet_until(tab, "A Card for Grandma")
  advise(tab, "Cartoons first, card later")
  stay_quiet_until(tab, "The Sign-Up Sheets")
  tab.click("Choose for her: Only drums, and four empty days")
  stay_quiet_until(tab, "Three Whole Weeks")
  tab.click("Choose for her: Plant one bean tonight")
  stay_quiet_until(tab, "The Night Before")
  advise(tab, "Skim the summary, and fret")
  tab.click("Turn the page")
  wait(64s)
  expect tab.texts(css(".decided strong, .thinking"))
    == ["Stay an hour, and skimp the essay", "She remembers something that you said last year."]
}

test "advice that she never took isn't said to have let her down" {
  tab = open_book()
  stay_quiet_until(tab, "Birthday Money")
  advise(tab, "Twelve mystery boxes")
  expect tab.has_text(css(".for-you"), "She was right not to listen.")
  stay_quiet_until(tab, "A Real Drum Kit")
  advise(tab, "Stick with the practice pad")
  expect tab.texts(css(".thinking"))
    == ["She has done better without your advice here before, so she isn’t listening."]
}
