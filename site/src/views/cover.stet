// The cover, where you meet her.
import icons { Icon }
import unicode
import ../art/ride { CoverPicture }
import ../session { Coloring, Daughter }
import ./focus_and_scroll { go_to_top_of_scene }

const suggested_name = "Wren"

pub view Cover() {
  var name = ""
  var coloring = Coloring.tan

  fn begin() {
    given = unicode.trim(@name)
    session.begin(Daughter {
      name: if given.is_empty() { suggested_name } else { given },
      coloring: @coloring,
    })

    go_to_top_of_scene()
  }

  <main class="cover sheet coloring-{@coloring.name}">
    <CoverPicture/>
    <div class="words">
      <h1>"Letting Go of the Seat"</h1>
      <p class="prose">
        "She is three, and you decide everything. One kind of decision at a time, that will stop being true, whether you hand it across or not."
      </p>
      <dl>
        <div>
          <dt>"Choose for her"</dt>
          <dd>"It goes your way. She learns nothing, and wants it for herself sooner."</dd>
        </div>
        <div>
          <dt>"Advise her"</dt>
          <dd>"She decides. She’ll ask you again if your advice turns out well."</dd>
        </div>
        <div>
          <dt>"Stay quiet"</dt>
          <dd>"She decides, and what she feels of it becomes her judgment."</dd>
        </div>
      </dl>
      <form on.submit={begin()}>
        <label>
          "Her name"
          <input
            id="name"
            maxlength="20"
            autocomplete="off"
            placeholder={suggested_name}
            value={edit @name}
          />
        </label>
        <fieldset>
          <legend>"Her coloring"</legend>
          for choice in Coloring.all {
            <input
              type="radio"
              name="coloring"
              class="coloring-{choice.name}"
              aria-label={choice.name}
              checked={@coloring == choice}
              on.change={@coloring = choice}
            />
          }
        </fieldset>
        <button class="onward">"Take hold of the seat" <Icon name={icons.arrow_right}/></button>
      </form>
      <small>
        "Five chapters, and about a quarter of an hour. Your place is kept in this browser."
      </small>
    </div>
  </main>
}
