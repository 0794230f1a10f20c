// The top of each page: the chapter, how far she has ridden, and the way back to the cover.
import ../art/ride { Rider, Runner }
import ../rules/game { Game }
import ../rules/habits { Kind }
import ../rules/plot { Scene }
import ../session
import ./questions

fn percent_along(scene: Scene) -> Int { 100 * Int(scene) / (Scene.all.size - 1) }

// You run behind her until the last kind has crossed over, and stop there.
fn your_last_scene(game: Game) -> Scene {
  if not game.custody.yours().is_empty() { return game.scene }
  handovers = Kind.all.filter_map(kind => game.custody.handover(kind)?.scene)
  handovers.max_by(scene => Int(scene)) else game.scene
}

pub view Masthead() {
  live game = session.game

  <header>
    <hgroup>
      <h1>"Letting Go of the Seat"</h1>
      <p id="chapter">
        if @game.stage == :over {
          "The End"
        } else {
          "Chapter {@game.scene.chapter.number} · {@game.scene.chapter.title}"
        }
      </p>
    </hgroup>
    <div class="road" role="img" aria-label="Scene {Int(@game.scene) + 1} of {Scene.all.size}">
      <svg
        class="art runner"
        viewBox="-190 -230 270 230"
        style.left="{percent_along(your_last_scene(@game))}%"
      >
        <Runner/>
      </svg>
      <svg class="art rider" viewBox="-190 -230 270 230" style.left="{percent_along(@game.scene)}%">
        <Rider age={@game.scene.age}/>
      </svg>
    </div>
    if not @game.is_last_chapter() {
      <button type="button" class="ghost" on.click={questions.ask(:start_over)}>
        "Start over"
      </button>
    }
  </header>
}
