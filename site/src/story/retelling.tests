import ../rules/habits { Outcome }
import ../rules/parents { random_moves }
import ../rules/plot { Scene }
import ../rules/replay { replay }

// A word for each option of her last day, in the plot's order.
const keywords = [
  "thin coat", "blazer", "boots", "alley", "flower stall", "whole line", "easy terms", "trued",
  "rent", "late shift", "not tonight", "skimped", "taxi", "toast", "rice",
]

fn keywords_in(words: Str) -> List<Str> { keywords.filter(keyword => words.contains(keyword)) }

fn keyword_of(scene: Scene, pick: Int) -> Str {
  keywords[3 * (Int(scene) - Int(Scene.sleet)) + pick]
}

test "each option of her last day is retold as itself, in either voice" {
  for scene in Scene.all.filter(scene => scene.chapter == :last) {
    for pick, habit in scene.options {
      expect keywords_in(deed(habit).in_her_words) == [keyword_of(scene, pick)]
      expect keywords_in(deed(habit).in_the_books) == [keyword_of(scene, pick)]
    }
  }
}

table sign_of(outcome: Outcome) -> Str {
  :well  => "glad"
  :so_so => "can’t tell"
  :badly => "hadn’t listened"
}

test "in every voice, a turned pick quotes the warning and is true to how it went" {
  for pick in [0, 1, 2] {
    turn = Turn { scene: :tram, role: :stayed_quiet, pick, reason: :your_warning(:exploring) }
    for words in [spoken(turn), typed(turn), narrated(turn)] {
      expect words.contains(saying(:exploring)) and keywords_in(words) == [keyword_of(:tram, pick)]
      expect Outcome.all.filter(outcome => words.contains(sign_of(outcome))) == [turn.outcome()]
    }
  }
}

test "the ending tells of the right pick, in her voice just if she gets in touch" {
  game = replay(random_moves(each(0..300), gives_warnings: each(true, false)))
  day = game.turns[20..]
  turned = day.filter(turn => turn.reason is some(:your_warning(_)))
  mishaps = day.filter(turn => turn.outcome() == :badly)
  due = if not turned.is_empty() {
    turned[0]
  } else if mishaps.size >= 2 {
    mishaps[0]
  } else {
    day.sorted_by(turn => Int(turn.outcome()))[0]
  }

  words = retelling(game) else panic("the ending tells of nothing")
  expect keywords_in(words) == [keyword_of(due.scene, due.pick)]
  expect words.ends_with("”") == (contact(game.mind) != :silence)
  quoted = Habit.all.filter(habit => words.contains(saying(habit)))
  expect quoted.first()
    == if turned.is_empty() { none } else { game.mind.warning(due.scene.kind()) }
}
