// One scene: what's happening, and then either the menu or what came of it.
import icons { Icon }
import ../art/picture { Picture }
import ../rules/habits { Kind }
import ../rules/turn { Turn }
import ../session
import ../story/narration
import ../story/telling { account_of, telling }
import ./menu { Menu, MoveButton, TakeBack }
import ./onlooker { Onlooker }
import ./timekeeper { Timekeeper }

pub view ScenePage() {
  live scene = session.game.scene

  <Picture
    key={@scene}
    game={session.game}
    past={session.past}
    description={narration.caption(session.game, session.past)}
  />
  <News/>
  if session.game.allows(:time_passes) { <Timekeeper/> }
  <TakeBack/>
  <div class="words" aria-live={if session.game.is_last_chapter() { "polite" } else { "off" }}>
    <hgroup>
      <h2 id="scene-title" tabindex="-1">{telling(@scene, session.past).title}</h2>
      <p class="tag" class.hers={session.game.is_hers()}>
        "Age {@scene.age} · {@scene.kind().label} · "
        if session.game.is_hers() { "hers to decide" } else { "yours to decide" }
      </p>
    </hgroup>
    match session.game.stage {
      :deciding => {
        <p class="prose">{telling(@scene, session.past).setup}</p>
        if session.game.is_last_chapter() { <Onlooker/> } else { <Menu/> }
      }
      :wobbling(turn) => {
        <Result turn={turn}/>
        <Wobble/>
      }
      :settled(turn) => {
        <Result turn={turn}/>
        <Aftermath turn={turn}/>
      }
      else => {}
    }
  </div>
}

// Announces each kind that has crossed the page during this scene.
view News() {
  <div class="news" role="status">
    for kind in Kind.all {
      handover = session.game.custody.handover(kind) else continue
      if handover.scene != session.game.scene { continue }
      <p>
        <q>{narration.her_words(kind, handover.passing)}</q>
        " "
        {narration.announcement(kind, handover.passing)}
      </p>
    }
  </div>
}

view Result(turn: Turn) {
  live account = account_of(turn, session.past)

  <div id="result" class="result" tabindex="-1">
    <p class="decided">
      "{narration.who_decided(turn)}: " <strong>{@account.label}</strong>
      <span class="outcome outcome-{turn.outcome().name}">
        {narration.outcome_label(turn.outcome())}
      </span>
    </p>
    if turn.reason is some(reason) and narration.thinking(session.game, reason) is some(thought) {
      <p class="thinking">{thought}</p>
    }
    <p class="prose">{@account.result}</p>
    if @account.rescue is some(rescue) { <p class="prose">{rescue}</p> }
  </div>
}

view Wobble() {
  <div class="wobble">
    <p>"You could still put this right."</p>
    if telling(session.game.scene, session.past).rescue is some(rescue) {
      <MoveButton move={:step_in} class="choose">
        <Icon name={icons.life_buoy}/>{rescue.offer}
      </MoveButton>
    }
    <MoveButton move={:let_her_feel_it} class="quietly">
      <Icon name={icons.heart}/>"Stay close, and let her feel it"
    </MoveButton>
  </div>
}

view Aftermath(turn: Turn) {
  <div class="aftermath">
    <ul class="changes">
      <li class="for-her" class.nothing={not turn.was_felt()}>
        {narration.what_she_learned(session.game, turn)}
      </li>
      if narration.what_it_meant_for_you(session.game, turn) is some(meaning) {
        <li class="for-you">{meaning}</li>
      }
    </ul>
    <MoveButton move={:turn_page} class="onward">
      "Turn the page" <Icon name={icons.arrow_right}/>
    </MoveButton>
  </div>
}
