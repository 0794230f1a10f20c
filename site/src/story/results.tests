// Only their place in a scene ties a result to its option, and a rescue to its offer.
import ../rules/past { Past }
import ../rules/plot { Scene }
import ./telling { telling }

// Words from something that can be picked, and words that belong in its result and in no other.
type Link = (Str, Str)

// The three options, and then the rescue if there is one.
table links(scene: Scene) -> List<Link> {
  :socks    => [("sparkly", "her toes"), ("gray", "They match"), ("wool", "enormous"), ("spare pair", "your pocket")]
  :park     => [("duck", "smaller ducks"), ("hedge", "nettles"), ("sidewalk", "two crossings"), ("Swing", "lift her clear")]
  :sandbox  => [("buckets", "the spade"), ("snail", "Gerald"), ("hole", "good hole"), ("a word", "reasonable voice")]
  :fair     => [("wand", "It flashes"), ("pig", "The pig"), ("carousel", "that horse"), ("another wand", "a second one")]
  :card     => [("Cartoons", "blank piece"), ("legs", "The legs"), ("Sign", "her name"), ("yourself", "wrong hand")]
  :bicycle  => [("big kids", "Quarry Hill"), ("driveway", "Forty laps"), ("pond", "whole loop"), ("Sprint", "catch the seat")]
  :photo    => [("dinosaur", "really smiling"), ("bow", "same bow"), ("collar", "clean child"), ("retake", "the retake")]
  :skates   => [("advance", "no allowance"), ("jar", "the jar"), ("do without", "still has four"), ("debt", "what she owes")]
  :volcano  => [("by herself", "the fence"), ("fine", "isn’t fine"), ("furious", "She shouts"), ("his dad", "Two parents")]
  :clubs    => [("Every", "Chess"), ("Homework", "Her homework"), ("drums", "empty days"), ("cancel", "were full")]
  :lunch    => [("fractions", "decimals"), ("library", "librarian"), ("octopuses", "three hearts"), ("teacher", "seating plan")]
  :hike     => [("white jacket", "a sheep"), ("raincoat", "scissors"), ("sweatshirt", "as damp as")]
  :pool     => [("rail yard", "locked gate"), ("buses", "the wrong one"), ("lift", "be dropped"), ("Drive out", "nine minutes")]
  :birthday => [("boxes", "gray frogs"), ("observatory", "a smudge"), ("bank", "eleven cents"), ("money back", "a refund")]
  :project  => [("potato", "potato clocks"), ("Wait", "The idea arrives"), ("bean", "The beans"), ("a note", "emergency")]
  :dance    => [("Silver", "to find herself"), ("navy", "still fits"), ("velvet", "room goes quiet")]
  :drums    => [("Nothing to pay", "the payments"), ("bike shop", "flat tires"), ("pad", "patting a sofa")]
  :party    => [("car", "gas station"), ("at nine", "home by ten"), ("train", "11:52")]
  :quarrel  => [("nothing happened", "marked as read"), ("rain", "a towel"), ("space", "politely")]
  :exam     => [("all night", "At four"), ("lake", "She floats"), ("Skim", "neither works")]
  :sleet    => [("thin coat", "blue lips"), ("blazer", "and correct"), ("Boots", "the slush")]
  :tram     => [("alley", "more canal"), ("flower", "a tulip"), ("tram lines", "only way she knows")]
  :wheel    => [("easy terms", "small print"), ("spoke", "trues the wheel"), ("walk", "stays chained")]
  :shifts   => [("everything", "supply closet"), ("Not tonight", "somebody else"), ("skimp", "nobody is pleased")]
  :kitchen  => [("taxi", "only takes four"), ("Toast", "on the bed"), ("Can I help", "scrape the pan")]
}

// These are in the order of `links`.
fn labels_and_results(scene: Scene, past: Past) -> List<(Text, Text)> {
  told = telling(scene, past)
  var pairs = told.options.map(option => (option.label, option.result))
  if told.rescue is some(rescue) { pairs.push((rescue.offer, rescue.result)) }
  pairs
}

test "each option and each rescue has its own result, in either wording" {
  past = Past {
    met_theo_at_four: each(true, false),
    drummed_at_nine: each(true, false),
    asked_about_octopuses: each(true, false),
    kept_the_band: each(true, false),
    cooked_the_rice: each(true, false),
  }

  all_results = Scene.all.flat_map(scene => labels_and_results(scene, past)).map(pair => pair.1)
  for scene in Scene.all {
    pairs = labels_and_results(scene, past)
    expect pairs.size == links(scene).size
    for place, (label, result) in pairs {
      (label_words, result_words) = links(scene)[place]
      expect label.contains(label_words)
      expect all_results.filter(other => other.contains(result_words)) == [result]
    }
  }
}
