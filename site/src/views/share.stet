// The button that copies a link, and what's shown if the browser refuses.
import browser
import icons { Icon }
import widgets/dialog { Dialog }
import ../state/sharing

pub view CopyLink() {
  <button class="ghost copy-link" on.click={sharing.copy_link()}>
    <Icon name={icons.link}/>"Copy link"
  </button>
}

pub view UncopiedLink(address: Str) {
  <Dialog class="uncopied" aria-label="Link to this shell" on.close={sharing.put_away()}>
    <label>
      "Your browser wouldn't copy the link. You can copy it from here."
      <textarea readonly autofocus value={address} on.mount={element.select()}></textarea>
    </label>
    <footer><button class="primary" on.click={sharing.put_away()}>"Done"</button></footer>
  </Dialog>
}
