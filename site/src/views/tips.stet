// Shows an element's `data-tip` to a finger, as well as to the mouse and the keyboard that Stet's
// tooltips serve. The element needs an id.
import browser
import page
import widgets/floating
import widgets/tooltips
import ../taps { is_finger }

data Tip { id: Text, words: Text }

fn tip_under(event: Event) -> Tip? {
  element = try event.target_element?.closest("[data-tip]")
  Tip { id: element.id, words: try element.get_attribute("data-tip") }
}

// Your hand hides what's below it.
const above = floating.Placement { side: :top, align: :center }

pub view Tips() {
  var tapped: Tip? = none

  task listen {
    // A swipe has no pointerup, so the words stay while you scroll.
    window.on_pointerup(event => @tapped = if is_finger(event) { tip_under(event) } else { none })

    // They give way to a tooltip, so that there are never two.
    window.on_pointermove(event => {
      if not is_finger(event) and tip_under(event) is not none { @tapped = none }
    })

    window.on_keydown(_ => @tapped = none)
  }

  <tooltips.Tooltips/>
  if @tapped is some(tip) { <TappedTip key={tip.id} tip={tip}/> }
}

// A panel leaves the window with its element, so these words wait at the edge where it went out.
fn anchor_for(selector: Str, box: page.Rect) -> floating.Anchor {
  height = F64(Window.size().1)
  middle = box.y + box.height / 2.0
  if 0.0 < middle < height { return :element(selector) }
  :point(box.x + box.width / 2.0, middle.clamp(1.0, height - 1.0))
}

view TappedTip(tip: Tip) {
  live selector = page.id_selector(tip.id)
  var anchor = floating.Anchor.element(@selector)

  task follow {
    await page.watch_rect(@selector, found => {
      if found is some(box) { @anchor = anchor_for(@selector, box) }
    })
  }

  <floating.Panel id="tapped-tip" anchor={@anchor} placement={above}>
    <span role="tooltip">{tip.words}</span>
  </floating.Panel>
}
