// The notice that records couldn't be saved. It isn't a toast, since it must go once they are.
import ../progress

pub view UnsavedRecords() {
  if progress.shows_notice {
    <p class="unsaved" role="alert">
      "Your changes couldn't be saved on this device."
      <button class="link" on.click={progress.dismiss_notice()}>"Dismiss"</button>
    </p>
  }
}
