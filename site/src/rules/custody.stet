// Who holds each kind of decision.
import ./habits { Kind }
import ./plot { Scene }

const years_sooner_per_choice = 2

pub type Passing = handed | taken
pub data Handover { passing: Passing, scene: Scene }

// A kind is hers if it has a handover and yours if it hasn't, so it can't be both or nobody's.
pub type Custody { handovers: Map<Kind, Handover> = Map(), chosen_for_her: List<Kind> = [] }

pub fn Custody.new() -> Custody {
  claim every kind: Kind {
    not result.is_hers(kind) and result.wanted_at(kind) == kind.due_age
  }

  Custody {}
}

pub fn Custody.handover(self, kind: Kind) -> Handover? { @handovers.get(kind) }

pub fn Custody.is_hers(self, kind: Kind) -> Bool {
  claim result == (@handover(kind) is not none)

  @handovers.has(kind)
}

pub fn Custody.yours(self) -> List<Kind> {
  claim every kind: Kind { result.has(kind) == not @is_hers(kind) }

  Kind.all.filter(kind => not @is_hers(kind))
}

pub fn Custody.hers(self) -> List<Kind> {
  claim every kind: Kind { result.has(kind) == @is_hers(kind) }

  Kind.all.filter(kind => @is_hers(kind))
}

// The tighter you hold a kind, the sooner she wants it. Nothing makes her wait longer.
pub fn Custody.wanted_at(self, kind: Kind) -> Int {
  claim result <= kind.due_age

  kind.due_age - years_sooner_per_choice * @chosen_for_her.count(chosen => chosen == kind)
}

pub fn Custody.note_choice_for_her(edit self, kind: Kind) {
  claim identical(@handovers, old @handovers)
  claim @wanted_at(kind) == old @wanted_at(kind) - 2
  claim every other: Kind { other == kind or @wanted_at(other) == old @wanted_at(other) }

  @chosen_for_her.push(kind)
}

pub fn Custody.hand_over(edit self, kind: Kind, scene: Scene) {
  require not @is_hers(kind)
  claim @handover(kind) == some(Handover { passing: :handed, scene })
  claim every other: Kind { other == kind or @handover(other) == old @handover(other) }
  claim @chosen_for_her == old @chosen_for_her

  @handovers[kind] = Handover { passing: :handed, scene }
}

// She takes every kind that she wants by this scene, and doesn't ask first.
pub fn Custody.grow_to(edit self, scene: Scene) {
  claim every kind: Kind {
    if not old @is_hers(kind) and old @wanted_at(kind) <= scene.age {
      @handover(kind) == some(Handover { passing: :taken, scene })
    } else {
      @handover(kind) == old @handover(kind)
    }
  }

  claim @chosen_for_her == old @chosen_for_her

  for kind in Kind.all {
    if not @is_hers(kind) and @wanted_at(kind) <= scene.age {
      @handovers[kind] = Handover { passing: :taken, scene }
    }
  }
}
