import test_tabs { BrowserTab, css }
import ../test_helpers/playing { open_book }
import ../test_helpers/saves { open_after }

// Something that's drawn for an option, as a selector, and a word from that option's label. Only a
// `match` ties a scene to its picture, and only their order ties the drawings to the words.
type Landmark = (Str, Str)

table landmarks(scene: Scene) -> [Landmark; 3] {
  :socks    => [("g.pink", "sparkly"), ("g.gray", "gray"), ("g.pine", "wool")]
  :park     => [("g.white", "duck"), ("path.pine", "hedge"), ("g.blue", "sidewalk")]
  :sandbox  => [("path.wood", "big kids"), ("circle.brown", "snail"), ("ellipse.brown", "hole")]
  :fair     => [("path.plum", "wand"), ("g.pink", "pig"), ("g.wood", "carousel")]
  :card     => [("rect.water", "Cartoons"), ("path.coral", "draw"), ("path.lilac", "store")]
  :bicycle  => [("g.plum", "big kids"), ("path.peach", "driveway"), ("ellipse.water", "pond")]
  :photo    => [("path.leaf", "dinosaur"), ("g.pink", "bow"), ("g.navy", "collar")]
  :skates   => [("path.gold", "skate"), ("rect.water", "jar"), ("g.pink", "Keep")]
  :volcano  => [("path.wood", "by herself"), ("path.gold", "nice"), ("path.red", "furious")]
  :clubs    => [("g.plum", "Every"), ("g.blue", "Homework"), ("circle.cream", "drums")]
  :lunch    => [("text", "fractions"), ("g.pine", "library"), ("path.pink.line", "octopuses")]
  :hike     => [("g.white", "white"), ("g.blue", "raincoat"), ("g.pine", "sweatshirt")]
  :pool     => [("path.gray", "rail yard"), ("g.red", "buses"), ("g.blue", "lift")]
  :birthday => [("g.plum", "boxes"), ("path.navy", "observatory"), ("path.gray", "bank")]
  :project  => [("path.wood", "potato"), ("rect.plum", "Wait"), ("path.leaf", "bean")]
  :dance    => [("g.gray", "Silver"), ("g.navy", "navy"), ("g.pine", "green")]
  :drums    => [("g.red", "pay today"), ("g.teal", "bike"), ("ellipse.gray", "pad")]
  :party    => [("path.sky", "car"), ("circle.red", "nine"), ("g.teal", "train")]
  :quarrel  => [("rect.sky", "nothing"), (".coloring-deep", "door"), ("path.slate", "space")]
  :exam     => [("g.navy", "all night"), ("path.water", "lake"), ("rect.shade", "summary")]
  :sleet    => [("g.pink", "thin coat"), ("g.slate", "blazer"), ("g.pine", "socks")]
  :tram     => [("path.peach", "alley"), ("circle.red", "flower"), ("path.wood", "lines")]
  :wheel    => [("g.plum", "new one"), ("path.gray", "spoke"), ("g.pink", "Spend nothing")]
  :shifts   => [("g.navy", "everything"), ("text", "Not tonight"), ("rect.shade", "essay")]
  :kitchen  => [("g.gold", "taxi"), ("path.sand", "Toast"), ("g.slate", "smells")]
}

fn places_showing(tab: BrowserTab, selector: Str) -> List<Int> {
  [0, 1, 2].filter(place => tab.count(css(".picture .spot-{place} {selector}")) > 0)
}

fn shows_picture_of(tab: BrowserTab, scene: Scene) -> Bool {
  [0, 1, 2].all(place => places_showing(tab, landmarks(scene)[place].0).has(place))
}

test "each scene has its own picture, with each option drawn in the place of its words"
    with test_tabs {
  set_time_limit(120s)
  scene = Scene.all[each(0..Scene.all.size)]
  tab = open_after(:quiet, game => game.scene == scene)
  labels = tab.texts(css(".options li"))
  for place, (selector, word) in landmarks(scene) {
    expect places_showing(tab, selector) == [place] and labels[place].contains(word)
  }

  // If another scene's landmarks fit too, a swap of the two could go unnoticed.
  expect Scene.all.filter(other => shows_picture_of(tab, other)) == [scene]
}

test "a screen reader is told what there is to pick from, and then what was picked" with test_tabs {
  tab = open_book()
  expect tab.name_of(css(".picture"))
    == "The Sock Drawer. She is 3, and has three things to pick from."
  tab.click("Advise: Two odd wool socks")
  expect tab.name_of(css(".picture")) == "She stands by what was picked: Two odd wool socks."
}

test "the picture rings the option that she leans to, and walks her to the one that's picked"
    with test_tabs {
  tab = open_book()
  expect tab.attribute(css(".wish"), "cx") == "405"
  tab.click("Advise: Two odd wool socks")
  expect tab.count(css(".picked-2 .sparkles")) == 1 and tab.count(css(".wish")) == 0
  expect (tab.attribute(css(".walker.her"), "style") else "").contains("605px")
}
