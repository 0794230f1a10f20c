// What happened in one scene, and the verdicts that it passes on your advice and your warning.
import ./habits { Habit, Outcome, Pick }
import ./mind { Advice, Turning, verdict }
import ./plot { Scene, outcome_of }
import ./reasons { Reason }

pub type Role = chose | advised(Pick) | stayed_quiet

// There's no reason if you chose for her.
pub data Turn {
  scene: Scene,
  role: Role,
  pick: Pick,
  reason: Reason? = none,
  was_rescued: Bool = false,
}

pub fn Turn.habit(self) -> Habit { @scene.options[@pick] }
pub fn Turn.outcome(self) -> Outcome { outcome_of(@habit()) }

// A result is hers to feel only if the choice was hers and nobody put it right for her.
pub fn Turn.was_felt(self) -> Bool { @role != :chose and not @was_rescued }

pub fn Turn.advice(self) -> Advice? {
  :advised(advised) = @role else return none
  Advice {
    habit: @scene.options[advised],
    verdict: verdict(advised == @pick, @outcome()),
    age: @scene.age,
  }
}

// A warning is only judged when it turns her, and then as advice that she followed would be.
pub fn Turn.turning(self) -> Turning? {
  some(:your_warning(habit)) = @reason else return none
  Turning { habit, verdict: verdict(true, @outcome()) }
}

// Pointing her to the best option never costs you her trust, and pointing her to the worst never
// earns it.
pub proof fn advice_is_judged_fairly(turn: Turn) {
  claim if turn.advice() is some(advice) and outcome_of(advice.habit) == :well {
    advice.verdict != :misled
  }

  claim if turn.advice() is some(advice) and outcome_of(advice.habit) == :badly {
    advice.verdict != :helped
  }
}

// Each piece of advice gets the verdict that it has earned. Without this, one that earned nothing
// would be fair too.
pub proof fn advice_gets_its_due(turn: Turn) {
  claim (turn.advice() is none) == (turn.role is not :advised(_))
  claim if turn.role is :advised(advised) and turn.advice() is some(advice) {
    spec outcome = outcome_of(turn.scene.options[turn.pick])
    spec was_followed = advised == turn.pick
    spec is_glad = was_followed and outcome == :well
    spec wishes_she_had_listened = not was_followed and outcome == :badly
    spec was_let_down = was_followed and outcome == :badly
    spec did_better_alone = not was_followed and outcome == :well
    (advice.verdict == :helped) == (is_glad or wishes_she_had_listened)
      and (advice.verdict == :misled) == (was_let_down or did_better_alone)
  }
}
