// The warning that a save couldn't be read. It may show long afterward, over any study.
import browser
import ../unread_save

pub view UnreadWarning() {
  text = unread_save.offered else return

  <div class="alert warning" role="alert">
    <p>"A study that was saved earlier couldn't be read. Its text has been kept just as it was."</p>
    <button class="small" on.click={Files.download(File([text], "unreadable-study.json"))}>
      "Download the saved text"
    </button>
    <button class="small" on.click={unread_save.dismiss(text)}>"Dismiss this warning"</button>
  </div>
}
