// Everything that she has to choose by: what she has felt, and what you have told her.
import ../rules/habits { Habit, Kind }
import ../rules/mind { Mind, Verdict }
import ../session
import ../story/lessons { lesson }
import ../story/narration
import ../story/sayings { saying }
import ../story/telling { account_of, telling }
import ./kind_icon { KindIcon }

table verdict_label(verdict: Verdict) -> Str {
  :helped  => "counts for you"
  :unclear => "proved nothing"
  :misled  => "counts against you"
}

pub view Notebook(name: Str) {
  <section class="notebook" aria-labelledby="notebook-title">
    <h2 id="notebook-title">"What {name} has to go on"</h2>
    <div class="kinds">
      for kind in Kind.all { <Entries kind={kind}/> }
    </div>
  </section>
}

view Entries(kind: Kind) {
  live mind = session.game.mind
  live turns = session.game.turns.filter(turn => turn.scene.kind() == kind)

  <div id="notes-{kind.name}" class="entries">
    <h3><KindIcon kind={kind}/>{kind.label}</h3>
    if @mind.judgment(kind).is_empty() { <p class="blank">"She hasn’t felt any results."</p> }
    <ul>
      for habit in @mind.judgment(kind) {
        memory = @mind.memories.get(habit) else continue
        <li class="lesson">
          <span
            class="pip outcome-{memory.outcome.name}"
            role="img"
            aria-label={narration.outcome_label(memory.outcome)}
          ></span>
          <span><q>{lesson(habit)}</q> <small>" age {memory.age}"</small></span>
        </li>
      }
      for turn in @turns key turn.scene {
        :advised(pick) = turn.role else continue
        advice = turn.advice() else continue
        <li class="advice">
          "At {advice.age} you advised "
          <i>{telling(turn.scene, session.past).options[pick].label}</i>
          ". That {verdict_label(advice.verdict)}."
        </li>
      }
      if @mind.warning(kind) is some(habit) { <Warning habit={habit}/> }
    </ul>
  </div>
}

view Warning(habit: Habit) {
  handover = session.game.custody.handover(habit.kind) else return

  <li class="warned">
    <p>"At {handover.scene.age} you warned her: " <q>{saying(habit)}</q></p>
    for turn in session.game.turns key turn.scene {
      turning = turn.turning() else continue
      if turning.habit != habit { continue }
      <p class="turning">
        "At {turn.scene.age} it turned her to "
        <i>{account_of(turn, session.past).label}</i>
        ". That {verdict_label(turning.verdict)}."
      </p>
    }
    <p class="fate">{fate(session.game.mind, habit)}</p>
  </li>
}

fn fate(mind: Mind, habit: Habit) -> Str {
  if mind.has_dropped(habit) { return "She has dropped it." }
  if mind.felt(habit) is not none {
    return "She has felt this for herself, and goes by that instead."
  }

  if mind.heeds(habit, none) {
    "She still goes by it."
  } else {
    "She keeps it, but isn’t listening."
  }
}
