// The tip of a skyline's bar. Stet's tooltips keep the text that they opened with, and a bar's
// figures change every minute, so this one is drawn with its bar.
import widgets/floating
import ../rules/counts { Version }
import ../rules/groups { Group }

// This is how long the pointer rests before a tip opens, and how long it has to get onto the tip.
const delay = 300ms

// A bar's id goes by its position, which changes as others appear, so its tip follows this instead.
pub data BarKey { version: Version, group: Group }

var open_for: BarKey? = none

// Bars also slide under a pointer that's at rest, and that mustn't take the tip from the focus.
var is_from_focus = false

// A box that has this tip while the pointer or the focus is on it. The text is also its label.
pub view WithTip(id: HtmlName, bar: BarKey, text: Str, children: view(), ...div) {
  <div
    id={id}
    aria-label={text}
    on.pointerenter={point_at(bar)}
    on.pointermove={move_over(bar)}
    on.pointerleave={point_at(none)}
    on.focus={focus_on(bar)}
    on.blur={hide()}
    ...
  >
    children()
  </div>
  if @open_for == bar { <BarTip bar_id={id} text={text}/> }
}

// The pointer has come to this bar, or has left one.
action point_at(bar: BarKey?) {
  restart if running

  if @is_from_focus { return }
  if @open_for is none or bar is none { await sleep(delay) }
  @open_for = bar
}

fn move_over(bar: BarKey) {
  if not @is_from_focus { return }
  @is_from_focus = false
  point_at(bar)
}

fn focus_on(bar: BarKey) {
  // A press gives a bar the focus too, but closes its tip.
  if not Window.find(":focus:active", "id").is_empty() { return }
  point_at.stop()
  @open_for = bar
  @is_from_focus = true
}

fn hide() {
  point_at.stop()
  @open_for = none
  @is_from_focus = false
}

view BarTip(bar_id: HtmlName, text: Str) {
  // It doesn't close on a scroll as such, since the browser scrolls when the advice changes height.
  task close_on_input {
    // The key that brought the focus here may still be on its way to the window.
    await sleep(1ms)
    await Window.wait_for(["keydown", "pointerdown", "wheel"])
    hide()
  }

  <floating.Panel
    id="bar-tip"
    anchor={:element("#{bar_id}")}
    placement={floating.Placement { align: :center }}
  >
    <span role="tooltip" on.pointerenter={point_at.stop()} on.pointerleave={point_at(none)}>
      {text}
    </span>
  </floating.Panel>
}
