test "a scene has a rescue exactly if its kind can still be yours" (scene: Scene) {
  expect (telling(scene).rescue is not none) == (scene.age < scene.kind().due_age)
}

test "she has a question ready in every scene where she could ask one" (scene: Scene) {
  expect telling(scene).question.is_empty() == (scene.chapter is :first | :last)
}
