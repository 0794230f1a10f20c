// Everything that she has to choose by: what she has felt, and what you have told her.
import ../rules/habits { Kind }
import ../rules/mind { Verdict }
import ../session
import ../story/lessons { lesson }
import ../story/narration
import ../story/telling { telling }
import ./sides { KindIcon }

table verdict_label(verdict: Verdict) -> Str {
  :helped  => "counts for you"
  :unclear => "proved nothing"
  :misled  => "counts against you"
}

pub view Notebook(name: Str) {
  <section class="notebook" aria-labelledby="notebook-title">
    <h2 id="notebook-title">"What {name} has to go on"</h2>
    <div class="kinds">
      for kind in Kind.all { <Entries kind={kind}/> }
    </div>
  </section>
}

view Entries(kind: Kind) {
  live mind = session.game.mind
  live turns = session.game.turns.filter(turn => turn.scene.kind() == kind)

  <div id="notes-{kind.name}" class="entries">
    <h3><KindIcon kind={kind}/>{kind.label}</h3>
    if @mind.judgment(kind).is_empty() { <p class="blank">"She hasn’t felt any results."</p> }
    <ul>
      for habit in @mind.judgment(kind) {
        memory = @mind.memories.get(habit) else continue
        <li class="lesson">
          <span
            class="pip outcome-{memory.outcome.name}"
            role="img"
            aria-label={narration.outcome_label(memory.outcome)}
          ></span>
          <span><q>{lesson(habit)}</q> <small>" age {memory.age}"</small></span>
        </li>
      }
      for turn in @turns key turn.scene {
        :advised(pick) = turn.role else continue
        advice = turn.advice() else continue
        <li class="advice">
          "At {advice.age} you advised "
          <i>{telling(turn.scene, session.past).options[pick].label}</i>
          ". That {verdict_label(advice.verdict)}."
        </li>
      }
    </ul>
  </div>
}
