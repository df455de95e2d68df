import icons { Icon }
import widgets/dialog
import widgets/toasts
import widgets/tooltips
import ./rules/replay { replay }
import ./rules/rollout { Rollout }
import ./session
import ./views/console { ConsoleColumn, RolloutConsole }
import ./views/debrief { Debrief }
import ./views/group_panel { GroupPanel }
import ./views/help { Help }
import ./views/rates { Rates }
import ./views/sealed { Sealed }
import ./views/setup { Setup }
import ./views/skylines { Skylines }
import ./views/story_picker { StoryPicker }

// The canary is widened only on advice, or after the engineer has confirmed that she overrules it.
claim before session.widen() {
  Rollout.advice returned :widen or dialog.confirm returned true
}

// Nothing else widens it but the schedule, which claims to do so only on advice. A replay has a
// rollout of its own.
claim never uses Rollout.widen except [session.widen, Rollout.serve_minute_and_widen_if_due, replay]

// Every change of the schedule goes through the function that claims to stop the clock.
claim never uses Rollout.set_schedule except [session.set_schedule]

view Page() {
  var shows_help = false

  <header class="masthead">
    <h1><Icon name={icons.bird}/>"Fair Canary Comparison"</h1>
    <p>"Is the new release really worse, or did it just get different users?"</p>
    <button
      class="small"
      on.click={
        session.pause()
        @shows_help = true
      }
    >
      <Icon name={icons.book_open}/>"How it works"
    </button>
  </header>
  <main>
    <div class="picker"><StoryPicker/></div>
    <Trap/>
    <ConsoleColumn class="evidence">
      if session.current.is_over() { <Debrief/> } else { <RolloutConsole/> }
      <Rates/>
      <Skylines/>
      <GroupPanel/>
    </ConsoleColumn>
  </main>
  if @shows_help { <Help on.close={@shows_help = false}/> }
  <dialog.ConfirmDialog/>
  <toasts.ToastList/>
  <tooltips.Tooltips/>
}

// Where the setup doesn't fit beside the evidence, it's folded away above it.
view Trap() {
  var is_open = false

  <div class="trap">
    if session.setup is some(planted) {
      <button class="unfold" aria-expanded={@is_open} on.click={@is_open = not @is_open}>
        "Plant your own bug or skew"
        <Icon name={if @is_open { icons.chevron_up } else { icons.chevron_down }}/>
      </button>
      <div class.folded={not @is_open}><Setup planted={planted}/></div>
    } else {
      <Sealed/>
    }
  </div>
}
