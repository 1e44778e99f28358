import ../marking

// Each screen that draws this has its own, so dismissing one hides no later one.
pub view UnsavedWarning() {
  var is_dismissed = false

  if marking.has_unsaved_marks and not @is_dismissed {
    <div class="alert warning unsaved" role="alert">
      <p>"Some of your marks couldn’t be saved on this device."</p>
      <button class="small" on.click={@is_dismissed = true}>"Dismiss"</button>
    </div>
  }
}
