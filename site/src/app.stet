// Letting Go of the Seat: a picture book about raising a daughter, in which the choices run out.
import widgets/dialog
import ./session
import ./views/last_chapter { Diary, LastPage }
import ./views/scene { ScenePage }
import ./views/sides { Sides, Tokens }

view Page() {
  <div id="top" class="book">
    <header class="masthead"><h1>"Letting Go of the Seat"</h1></header>
    <main class="spread">
      <Tokens/>
      <article class="sheet">
        if session.game.is_evening() { <LastPage/> } else { <ScenePage/> }
      </article>
      <Sides/>
    </main>
    <Diary/>
    <dialog.ConfirmDialog/>
  </div>
}
