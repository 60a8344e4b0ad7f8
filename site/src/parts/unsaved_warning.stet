import ../workday

// He can't dismiss this. It goes by itself once a save succeeds.
pub view UnsavedWarning() {
  if workday.is_unsaved {
    <p class="unsaved" role="alert">
      <strong>"Your changes aren't saved."</strong>
      <span>" The tablet's storage may be full."</span>
    </p>
  }
}
