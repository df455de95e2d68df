import icons { Icon }
import widgets/dialog
import widgets/toasts
import widgets/tooltips
import ./session
import ./views/console { RolloutConsole }
import ./views/debrief { Debrief }
import ./views/group_panel { GroupPanel }
import ./views/rates { Rates }
import ./views/sealed { Sealed }
import ./views/setup { Setup }
import ./views/skylines { Skylines }
import ./views/story_picker { StoryPicker }

view Page() {
  <header class="masthead">
    <h1><Icon name={icons.bird}/>"Fair Canary Comparison"</h1>
    <p>"Is the new release really worse, or did it just get different users?"</p>
  </header>
  <main>
    <div class="picker"><StoryPicker/></div>
    <div class="evidence">
      if session.current.is_over() { <Debrief/> } else { <RolloutConsole/> }
      <Rates/>
      <Skylines/>
      <GroupPanel/>
    </div>
    <div class="trap">
      if session.is_sealed { <Sealed/> } else { <Setup/> }
    </div>
  </main>
  <dialog.ConfirmDialog/>
  <toasts.ToastList/>
  <tooltips.Tooltips/>
}
