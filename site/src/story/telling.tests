import ../rules/habits { Outcome }
import ../rules/parents { option_going }

test "a scene has a rescue exactly if its kind can still be yours" (scene: Scene, past: Past) {
  expect (telling(scene, past).rescue is not none) == (scene.age < scene.kind().due_age)
}

test "she has a question ready in every scene where she could ask one" (scene: Scene, past: Past) {
  expect telling(scene, past).question.is_empty() == (scene.chapter is :first | :last)
}

fn labels_going(outcome: Outcome, past: Past) -> List<Text> {
  Scene.all.map(scene => telling(scene, past).options[option_going(scene, outcome)].label)
}

// The words and the plot are in different files, and only their order ties them together.
test "the options that go well and badly are the ones whose words say so" (past: Past) {
  best = [
    "wool", "duck", "snail", "carousel", "legs", "pond", "dinosaur", "jar", "furious", "drums",
    "octopuses", "raincoat", "buses", "observatory", "bean", "velvet", "bike shop", "train", "door",
    "lake", "Boots", "flower", "spoke", "Not tonight", "help",
  ]
  worst = [
    "sparkly", "hedge", "big kids", "wand", "Cartoons", "big kids", "bow", "advance", "fine",
    "Every", "fractions", "white", "rail yard", "mystery", "Wait", "Silver", "Nothing to pay",
    "car", "nothing happened", "all night", "thin coat", "alley", "easy terms", "everything",
    "taxi",
  ]
  for place, label in labels_going(:well, past) { expect label.contains(best[place]) }
  for place, label in labels_going(:badly, past) { expect label.contains(worst[place]) }
}
