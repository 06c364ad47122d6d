// The strip along the top of the window, which stays for as long as any change is unsaved.
import icons { Icon }
import ../desk

pub view UnsavedWarning() {
  <div class="unsaved">
    <Icon name={icons.triangle_alert}/>
    <p role="alert">"Some changes couldn't be saved. A reload would lose them."</p>
    <button class="small" on.click={desk.save_again()}>"Try again"</button>
  </div>
}
