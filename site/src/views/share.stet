// The button that copies a link, and what's shown if the browser refuses.
import browser
import icons { Icon }
import widgets/dialog { Dialog }
import ../state/dialogs
import ../state/links

pub view CopyLink() {
  <button class="ghost copy-link" on.click={links.copy_link()}>
    <Icon name={icons.link}/>"Copy link"
  </button>
}

pub view UncopiedLink() {
  <Dialog class="uncopied" aria-label="Link to this shell" on.close={dialogs.close(:uncopied_link)}>
    <label>
      "Your browser wouldn't copy the link. You can copy it from here."
      <textarea readonly autofocus value={links.uncopied} on.mount={element.select()}></textarea>
    </label>
    <footer>
      <button class="primary" on.click={dialogs.close(:uncopied_link)}>"Done"</button>
    </footer>
  </Dialog>
}
