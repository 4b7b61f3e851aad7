import uploads
import widgets/dialog
import widgets/toasts
import widgets/tooltips
import ./state/commands
import ./state/opening
import ./state/session
import ./views/editor { Editor }
import ./views/guide { Guide }
import ./views/masthead { Masthead }
import ./views/panel { Panel }
import ./views/summary { Summary }

view Page() {
  <div on.keydown={commands.press(event)}>
    <uploads.DropZone class="app" on.files={opening.open_first(value)}>
      <Masthead/>
      <main class="bench">
        <div class="desk">
          <Summary/>
          <Editor/>
        </div>
        <Panel key={session.times_opened}/>
        <Guide/>
      </main>
    </uploads.DropZone>
    <dialog.ConfirmDialog/>
    <toasts.ToastList/>
    <tooltips.Tooltips/>
  </div>
}
