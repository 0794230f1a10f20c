test "left alone, she takes each kind at its own age" {
  var custody = Custody()
  custody.grow_to(:volcano)
  expect custody.hers().is_empty()
  custody.grow_to(:clubs)
  expect custody.hers() == [:clothes]
  custody.grow_to(:project)
  expect custody.yours() == [:money, :time]
  expect custody.handover(:clothes) == Handover { passing: :taken, scene: :clubs }
}

test "each choice that you make for her brings that kind two years closer" {
  var custody = Custody()
  custody.note_choice_for_her(:money)
  custody.note_choice_for_her(:money)
  expect custody.wanted_at(:money) == 11 and custody.wanted_at(:time) == 17
  custody.grow_to(:hike)
  expect custody.hers() == [:clothes, :friends, :money]
}

test "a kind that you hand over isn't taken again later" {
  var custody = Custody()
  custody.hand_over(:time, :park)
  custody.grow_to(:exam)
  expect custody.handover(:time) == Handover { passing: :handed, scene: :park }
}
