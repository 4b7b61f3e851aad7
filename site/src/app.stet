import uploads
import widgets/dialog
import widgets/toasts
import widgets/tooltips
import ./state/commands
import ./state/opening
import ./state/readiness
import ./state/session
import ./views/banner { Banner }
import ./views/checklist { Checklist }
import ./views/editor { Editor }
import ./views/guide { Guide }
import ./views/limit_fields { LimitFields }
import ./views/masthead { Masthead }
import ./views/panel { Panel }
import ./views/summary { Summary }

view Page() {
  <div on.keydown={commands.press(event)}>
    <uploads.DropZone class="app" on.files={opening.open_first(value)}>
      <Masthead/>
      <main class="bench">
        <div class="desk">
          <Summary/>
          if readiness.current is some(verdict) { <Banner verdict={verdict}/> }
          <Editor/>
        </div>
        <Panel key={session.times_opened}/>
        if readiness.current is some(verdict) {
          <Checklist verdict={verdict}/>
          <LimitFields limits={verdict.limits}/>
        }
        <Guide/>
      </main>
    </uploads.DropZone>
    <dialog.ConfirmDialog/>
    <toasts.ToastList/>
    <tooltips.Tooltips/>
  </div>
}
