// A request that has been sent may already have arrived, so nothing offers to call it off.
import router
import widgets/dialog

const too_late = "Waiting for an answer. It's too late to cancel."

// A dialog that sends a request. It can't be closed while `is_waiting` for the answer.
pub view RequestDialog(label: Str, is_waiting: Bool, on.close, children: view()) {
  // Back would take the dialog away with its screen.
  live leaving = router.hold_before_leaving(is_waiting, too_late)

  task stay {
    run while @leaving.is_held

    @leaving.cancel()
  }

  <dialog.Dialog aria-label={label} on.close={if not is_waiting { on.close() }}>
    <Locked is_waiting={is_waiting}>children()</Locked>
  </dialog.Dialog>
}

// Disables every control in it while `is_waiting`, and says why.
pub view Locked(is_waiting: Bool, children: view()) {
  <div class="too-late" role="status">
    if is_waiting { <p class="alert warning">{too_late}</p> }
  </div>
  <fieldset class="lock" disabled={is_waiting}>children()</fieldset>
}
