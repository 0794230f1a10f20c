// What comes of a warning, as a parent sees it on the page.
import test_tabs { BrowserTab, css, wait }
import ../test_helpers/playing {
  advise, hand_over_warning_against, open_book, stay_quiet, stay_quiet_until,
}
import ../test_helpers/saves { open_after }

with test_tabs

const quoting_you =
  "She says it to herself, just as you did: “Don’t pick a thing just because it’s pretty.”"

fn pick_and_why(tab: BrowserTab) -> List<Text> { tab.texts(css(".decided strong, .thinking")) }

fn notes_on_warning(tab: BrowserTab) -> List<Text> { tab.texts(css(".warned p")) }

fn warned_against_the_sparkly_socks() -> BrowserTab {
  tab = open_book()
  hand_over_warning_against(tab, "clothes", "The sparkly party socks")
  tab
}

test "a warning against the sparkly socks turns her at three, at eleven and at nineteen" {
  reloads = each(false, true)
  tab = warned_against_the_sparkly_socks()
  if reloads { tab.reload() }
  expect tab.texts(css(".leaning strong, .thinking")) == ["The gray pair that matches", quoting_you]
  stay_quiet(tab)
  if reloads { tab.reload() }
  expect tab.texts(css(".changes li")) == [
    "She learns: “Proper is fine. It’s only fine.”",
    "Your warning proved nothing either way, and counts for nothing. On balance, she wouldn’t ask you about clothes.",
  ]
  expect tab.texts(css("#card-clothes .standing")) == ["She listens, but won’t ask"]

  stay_quiet_until(tab, "The Class Hike")
  stay_quiet(tab)
  if reloads { tab.reload() }
  expect pick_and_why(tab) == ["Your old raincoat, cut down", quoting_you]
  expect tab.texts(css(".for-you"))
    == ["Your warning helped, and counts for you. On balance, she would ask you about clothes."]
  expect tab.texts(css("#card-clothes .standing")) == ["She asks for your advice"]

  stay_quiet_until(tab, "The Winter Dance")
  expect tab.texts(css(".question q")) == ["Okay, don’t make a face. Which one?"]

  stay_quiet_until(tab, "Seven in the Morning")
  wait(10s)
  if reloads { tab.reload() }
  wait(13s)
  expect pick_and_why(tab) == ["Boots, and two odd wool socks", quoting_you]
  expect tab.has_text(css(".for-you"), "Your warning helped, and counts for you.")

  wait(76s)
  expect tab.texts(css(".thinking"))
    == ["She thinks about how you were right about clothes, at least."]
  wait(2m)
  if reloads { tab.reload() }
  expect tab.texts(css("#scene-title")) == ["She Sends a Picture"]
  expect tab.texts(css(".retelling")) == [
    "A minute later, there’s more. “you told me, ‘Don’t pick a thing just because it’s pretty.’"
      + " i wore my boots and the odd socks, and walked straight through the slush. i’m glad i"
      + " listened.”",
  ]
  expect not tab.screen().contains("Pretty isn’t the same as warm.")
  expect notes_on_warning(tab) == [
    "At 3 you warned her: Don’t pick a thing just because it’s pretty.",
    "At 3 it turned her to The gray pair that matches. That proved nothing.",
    "At 11 it turned her to Your old raincoat, cut down. That counts for you.",
    "At 19 it turned her to Boots, and two odd wool socks. That counts for you.",
    "She still goes by it.",
  ]
}

test "advice for the very thing that you warned against is taken, and is all that's counted" {
  tab = warned_against_the_sparkly_socks()
  tab.click("Advise: The sparkly party socks")
  expect pick_and_why(tab) == ["The sparkly party socks", "She’s willing to take your word for it."]
  expect tab.count(css(".wobble")) == 0
  expect tab.texts(css(".for-you"))
    == ["Your advice let her down. On balance, she wouldn’t ask you about clothes."]
  expect notes_on_warning(tab)[1..] == ["She has felt this for herself, and goes by that instead."]
}

fn turned_to_the_bow() -> BrowserTab {
  tab = open_book()
  advise(tab, "The gray pair that matches")
  stay_quiet_until(tab, "Picture Day")
  hand_over_warning_against(tab, "clothes", "The dinosaur suit")
  stay_quiet(tab)
  tab
}

test "a warning that lets her down is dropped, and winning back her trust doesn't revive it" {
  tab = turned_to_the_bow()
  expect tab.texts(css(".decided strong")) == ["A bow just like Madison’s"]
  expect tab.texts(css(".for-you")) == [
    "Your warning let her down. It counts against you, and she drops it. On balance, she wouldn’t ask you about clothes.",
  ]

  stay_quiet_until(tab, "The Class Hike")
  advise(tab, "The school sweatshirt")
  expect pick_and_why(tab) == [
    "The new white jacket",
    "Your warning has let her down here before, so she isn’t listening.",
  ]
  expect tab.has_text(css(".for-you"), "She wishes she had listened.")
  expect tab.texts(css("#card-clothes .standing")) == ["She listens, but won’t ask"]

  stay_quiet_until(tab, "The Winter Dance")
  stay_quiet(tab)
  expect tab.texts(css(".decided strong")) == ["A dead man’s green velvet suit"]
  expect tab.texts(css("#notes-clothes .warned p")) == [
    "At 7 you warned her: Don’t make a spectacle of yourself.",
    "At 7 it turned her to A bow just like Madison’s. That counts against you.",
    "She has dropped it.",
  ]
}

test "a warning can't talk her out of what she has felt go well" {
  tab = open_book()
  stay_quiet_until(tab, "The Yellow Skates")
  hand_over_warning_against(tab, "clothes", "The dinosaur suit")
  stay_quiet_until(tab, "The Winter Dance")
  stay_quiet(tab)
  expect pick_and_why(tab)
    == ["A dead man’s green velvet suit", "She remembers being 7: “I’m happiest looking like me.”"]
  expect tab.count(css(".for-you")) == 0
  stay_quiet_until(tab, "Seven in the Morning")
  wait(95s)
  expect tab.texts(css(".thinking"))
    == ["She thinks of the things you’ve told her, and of how they turned out."]
  expect notes_on_warning(tab) == [
    "At 8 you warned her: Don’t make a spectacle of yourself.",
    "She has felt this for herself, and goes by that instead.",
  ]
}

test "a warning does nothing while she isn't listening" {
  tab = open_book()
  stay_quiet_until(tab, "One Whole Coin")
  advise(tab, "The wand that lights up")
  stay_quiet_until(tab, "The Yellow Skates")
  hand_over_warning_against(tab, "money", "Get an advance, and skate today")
  expect notes_on_warning(tab)[1..] == ["She keeps it, but isn’t listening."]
  stay_quiet(tab)
  expect tab.texts(css(".decided strong")) == ["Get an advance, and skate today"]
  expect tab.count(css(".for-you, .turning")) == 0
}

test "a warning and advice in one scene are each judged" {
  tab = warned_against_the_sparkly_socks()
  stay_quiet_until(tab, "The Class Hike")
  advise(tab, "The school sweatshirt")
  expect pick_and_why(tab) == ["Your old raincoat, cut down", quoting_you]
  expect tab.texts(css(".for-you")) == [
    "Your warning helped, and counts for you. She was right not to listen. On balance, she wouldn’t ask you about clothes.",
  ]
}

test "three warnings, given in time, spare a well-advised daughter her three mishaps" {
  tab = open_after(:wise, game => game.scene == :pool)
  hand_over_warning_against(tab, "routes", "Through the gap in the hedge")
  advise_and_turn(tab, ["Two buses, an hour early"])
  hand_over_warning_against(tab, "money", "Get an advance, and skate today")
  advise_and_turn(tab, ["Two tickets to the observatory"])
  hand_over_warning_against(tab, "time", "Every single one")
  advise_and_turn(tab, [
    "Plant one bean tonight",
    "A dead man’s green velvet suit",
    "Saturdays at the bike shop",
    "The last train, looked up first",
    "Turn up at her door in the rain",
    "Shut the book, and go to the lake",
  ])

  // Three pages are six seconds longer, for the warnings on them.
  always(() => tab.count(css("button, a, input, select, summary")) == 0, () => wait(157s))
  expect tab.texts(css(".diary strong"))[1..4]
    == ["Ask the woman at the flower stall", "A spoke key and an hour", "“Not tonight, sorry”"]
  expect tab.texts(css(".diary small")) == List.filled(5, "Went well")
  expect tab.texts(css("#scene-title, .retelling")) == [
    "She Calls",
    "There’s one part that she tells twice. “You told me, ‘Don’t take a shortcut you don’t know.’"
      + " The trams stopped, and I asked the way at a flower stall. I got there early, with a"
      + " tulip. I’m glad I listened.”",
  ]
}

fn advise_and_turn(tab: BrowserTab, options: [Str]) {
  for option in options {
    advise(tab, option)
    tab.click("Turn the page")
  }
}

test "with the same advice and no warnings, she calls for help and tells you of the alley" {
  tab = open_after(:wise, game => game.stage == :last_word)
  expect tab.texts(css("#scene-title, .retelling")) == [
    "She Calls for Help",
    "She saves one part for last. “The trams stopped, and I tried an alley. It was"
      + " all canal. I was fifty minutes late.”",
  ]
}

test "if you stay quiet you're never offered a warning, and the book tells of the flower stall" {
  tab = open_book()
  always(
    () => tab.count(css("dialog")) == 0,
    () => {
      stay_quiet_until(tab, "Seven in the Morning")
      wait(3m)
    },
  )

  expect tab.texts(css(".holder")).all(holder => holder.starts_with("She took it"))
  expect tab.texts(css("#scene-title, .retelling")) == [
    "She Doesn’t Call",
    "Here is one thing that she might have told you. When the trams stopped she asked the way at a"
      + " flower stall, and got there early, with a tulip.",
  ]
}
