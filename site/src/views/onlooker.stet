// What stands where the menu used to be, in the last chapter.
import ../session
import ../story/telling { telling }

pub view Onlooker() {
  <ul class="options">
    for option in telling(session.game.scene, session.past).options key option.label {
      <li>{option.label}</li>
    }
  </ul>
  <p class="aside">"There’s nothing for you to press. Watch."</p>
}
