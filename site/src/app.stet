// Letting Go of the Seat: a picture book about raising a daughter, in which the choices run out.
import widgets/dialog
import ./session { Daughter }
import ./taps
import ./views/album { Album }
import ./views/cover { Cover }
import ./views/diary { Diary }
import ./views/last_page { LastPage }
import ./views/masthead { Masthead }
import ./views/notebook { Notebook }
import ./views/plain_notices { PlainNotices }
import ./views/questions { HandoverQuestion }
import ./views/scene { ScenePage }
import ./views/sides { Sides }
import ./views/tokens { Tokens }

// No childhood is thrown away without a yes.
claim before session.forget() { dialog.confirm returned true }

// Nothing else writes to the save, so no other undo can be slipped in to take a kind back.
claim never uses Storage.set except [session.begin, session.play, session.take_back, session.forget]

view Page() {
  <div id="top" class="book" on.mount={taps.drop_second_taps()}>
    if session.daughter is some(daughter) { <Story daughter={daughter}/> } else { <Cover/> }
    <dialog.ConfirmDialog/>
    <HandoverQuestion/>
  </div>
}

view Story(daughter: Daughter) {
  <div class="coloring-{daughter.coloring.name}">
    <Masthead/>
    if session.game.is_last_chapter() { <PlainNotices/> }
    <main class.last-chapter={session.game.is_last_chapter()}>
      <div class="spread">
        <Tokens/>
        <article class="sheet">
          if session.game.is_evening() { <LastPage/> } else { <ScenePage/> }
        </article>
        <Sides name={daughter.name}/>
      </div>
      if session.game.stage == :over { <Album/> }
      <Diary/>
      <Notebook name={daughter.name}/>
    </main>
  </div>
}
