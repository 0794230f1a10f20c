// Later words and pictures recall a pick only in a childhood where it was made.
import test_tabs { BrowserTab, css, wait }
import ../rules/game { Game }
import ../rules/habits { Pick }
import ../rules/moves { Move }
import ../rules/parents { random_moves }
import ../rules/past { past_of }
import ../rules/plot { Scene }
import ../rules/replay { replay }
import ../story/endings { ending_of }
import ../story/retelling { retelling }
import ../story/telling { telling }
import ../test_helpers/playing { advise, open_book, stay_quiet_until }
import ../test_helpers/saves { open_with }

fn prose(tab: BrowserTab) -> Text { tab.texts(css(".prose")).join(" ") }

fn setup_of(tab: BrowserTab, title: Str) -> Text {
  stay_quiet_until(tab, title)
  prose(tab)
}

fn watch_until_five(tab: BrowserTab) {
  stay_quiet_until(tab, "Seven in the Morning")
  wait(55s)
  expect tab.texts(css("#scene-title")) == ["Five O’Clock"]
}

test "left to herself she misses Theo at four, but finds Amara and keeps the band" with test_tabs {
  tab = open_book()
  volcano = setup_of(tab, "Theo and the Volcano")
  expect volcano.contains("Theo") and not volcano.contains("sandbox")
  expect setup_of(tab, "Across Town")
    == "Amara of the octopuses is having a swimming party at two, on the far side of town. She has"
      + " never gone that far on her own, and has mentioned this several times."
  expect setup_of(tab, "What She Said to Amara")
    == "It was a joke, and it got a laugh, and it was about something Amara had told nobody else."
      + " That was six days ago. The cereal is lasting twice as long."
  watch_until_five(tab)
  expect prose(tab)
    == "She has an essay due tomorrow and a band to rehearse with, and her new boss wonders whether"
      + " she could possibly stay until ten."
}

// Choosing for her at four makes friends hers at nine, so only one of these picks can be yours.
test "after the snail and the library, Theo is an old friend and Amara is a new one"
    with test_tabs {
  chooses_at_four = each(true, false)
  tab = open_book()
  stay_quiet_until(tab, "The Sandbox")
  tab.click("{if chooses_at_four { "Choose for her" } else { "Advise" }}: Go and meet the snail")
  expect setup_of(tab, "Theo and the Volcano").contains("Theo from the sandbox")
  advise(tab, "Tell him that she’s furious")
  stay_quiet_until(tab, "Where to Sit")
  expect tab.is_visible("Choose for her: Eat in the library") == not chooses_at_four
  tab.click("{if chooses_at_four { "Advise" } else { "Choose for her" }}: Eat in the library")
  expect tab.texts(css(".decided strong")) == ["Eat in the library"]

  pool = setup_of(tab, "Across Town")
  expect pool.contains("new friend Amara") and not pool.contains("octopus")
  quarrel = setup_of(tab, "What She Said to Amara")
  expect quarrel.contains("six days ago") and not quarrel.contains("cereal")
  advise(tab, "Act as if nothing happened")
  expect prose(tab).contains("marked as read") and not prose(tab).contains("octopus")
}

test "after the practice pad, she has no band to rehearse with" with test_tabs {
  tab = open_book()
  stay_quiet_until(tab, "A Real Drum Kit")
  advise(tab, "Stick with the practice pad")
  expect prose(tab).contains("The band finds a drummer with drums.")
  watch_until_five(tab)
  expect prose(tab).contains("essay") and prose(tab).contains("her new boss")
  expect not prose(tab).contains("band") and not prose(tab).contains("rehearse")
  wait(9s)
  expect prose(tab)
    == "Her heart pounds. Her boss says, “Sure,” and asks somebody else. That’s all that happens."
}

test "an advance for the skates costs her six Saturdays, and there's no jar" with test_tabs {
  tab = open_book()
  stay_quiet_until(tab, "The Yellow Skates")
  tab.click("Choose for her: Get an advance, and skate today")
  expect tab.has_text(css(".result"), "six Saturdays with no allowance")
  expect not tab.has_text(css(".result"), "jar")
}

// A keepsake is something that only certain picks bring into her life. `recalled_in` has the titles
// of the later pages that speak of it, if she has it.
table Keepsake | word: Str     | scene: Scene | picks: List<Pick> | recalled_in: List<Text> = [] {
  duck         | "duck"        | :park        | [0]
  nettles      | "nettle"      | :park        | [1]
  bucket       | "bucket"      | :sandbox     | [0]
  snail        | "snail"       | :sandbox     | [1]
  gerald       | "Gerald"      | :sandbox     | [1]
  old_friend   | "sandbox"     | :sandbox     | [1]               | ["Theo and the Volcano"]
  wand         | "wand"        | :fair        | [0]
  carousel     | "carousel"    | :fair        | [2]
  quarry_hill  | "Quarry"      | :bicycle     | [0]
  pond         | "pond"        | :bicycle     | [2]
  dinosaur     | "dinosaur"    | :photo       | [0]
  skates       | "skate"       | :skates      | [0, 1]
  crater       | "crater"      | :volcano     | [2]
  french       | "French"      | :clubs       | [0]
  drumming     | "drumming"    | :clubs       | [0, 2]            | ["Three Whole Weeks"]
  library      | "librar"      | :lunch       | [1]
  octopuses    | "octopus"     | :lunch       | [2]               | ["Across Town", "What She Said to Amara"]
  cereal       | "cereal"      | :lunch       | [2]               | ["What She Said to Amara"]
  rail_yard    | "rail yard"   | :pool        | [0]
  frogs        | "frog"        | :birthday    | [0]
  comet        | "comet"       | :birthday    | [1]
  bean         | "bean"        | :project     | [2]
  velvet       | "velvet"      | :dance       | [2]
  drum_kit     | "drum"        | :drums       | [0, 1]
  bike_shop    | "bike shop"   | :drums       | [1]
  band         | "band"        | :drums       | [1]               | ["Five O’Clock"]
  gas_station  | "gas station" | :party       | [0]
  lake         | "lake"        | :exam        | [1]
  tulip        | "tulip"       | :tram        | [1]
  taxi         | "taxi"        | :kitchen     | [0]
  rice         | "rice"        | :kitchen     | [2]               | ["She Almost Calls"]
}

fn Keepsake.is_hers(self, game: Game) -> Bool {
  game.turns.any(turn => turn.scene == @scene and @picks.has(turn.pick))
}

data Page { title: Text, words: Text }

// All that the scene at hand could say, whichever option is picked.
fn page_of(game: Game) -> Page {
  told = telling(game.scene, past_of(game))
  var parts: List<Text> = [told.title, told.setup, told.question]
  for option in told.options { parts.extend([option.label, option.result]) }
  if told.rescue is some(rescue) { parts.extend([rescue.offer, rescue.result]) }
  Page { title: told.title, words: parts.join(" ") }
}

// A page for each scene, as it opened, and then the ending.
fn pages_of(moves: [Move]) -> List<Page> {
  var game = Game(), pages = List<Page>()
  for move in moves {
    if pages.size == Int(game.scene) { pages.push(page_of(game)) }
    _ = game.play(move)
  }

  ending = ending_of(game, past_of(game))
  pages + [Page { title: ending.title, words: ending.words }]
}

test "later words recall just what happened, whoever picked it" {
  moves = random_moves(each(0..300), gives_warnings: each(true, false))
  game = replay(moves)
  pages = pages_of(moves)
  retold = retelling(game) else panic("the ending tells of nothing")
  for keepsake in Keepsake.all {
    later = pages[Int(keepsake.scene) + 1..]
    recalling = later.filter(page => page.words.contains(keepsake.word))
    due = later.filter(page => keepsake.is_hers(game) and keepsake.recalled_in.has(page.title))
    expect recalling.map(page => page.title) == due.map(page => page.title)
    if retold.contains(keepsake.word) { expect keepsake.is_hers(game) }
  }
}

// Each keepsake that a later picture has, with a selector for one of its shapes.
table Drawing      | keepsake: Keepsake | scene: Scene | shape: Str {
  drum_poster      | :drumming          | :dance       | "g.red circle.cream"
  octopus_on_phone | :octopuses         | :quarrel     | ".spot-0 circle.pink"
  framed_kit       | :band              | :exam        | "g.red circle.cream"
  drum_in_pile     | :band              | :shifts      | ".spot-0 path.red"
}

fn childhood_picking(scene: Scene, pick: Pick) -> List<Move> {
  for seed in 0..300 {
    moves = random_moves(seed)
    if replay(moves).turns[Int(scene)].pick == pick { return moves }
  }

  panic("no childhood has that pick")
}

test "later pictures recall just what happened" with test_tabs {
  set_time_limit(120s)
  drawing = Drawing.all[each(0..Drawing.all.size)]
  pick: Pick = each(0, 1, 2)
  var moves = childhood_picking(drawing.keepsake.scene, pick)
  while replay(moves).scene != drawing.scene { _ = moves.pop() }
  tab = open_with(moves)
  expect (tab.count(css(".picture {drawing.shape}")) > 0) == drawing.keepsake.picks.has(pick)
}
