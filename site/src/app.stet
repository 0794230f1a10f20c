// Letting Go of the Seat: a picture book about raising a daughter, in which the choices run out.
import ./views/scene { ScenePage }

view Page() {
  <div id="top" class="book">
    <header class="masthead"><h1>"Letting Go of the Seat"</h1></header>
    <main class="spread">
      <article class="sheet"><ScenePage/></article>
    </main>
  </div>
}
