// Starts a credit from the SWIFT message that the bank advised.
import widgets/dialog
import widgets/toasts
import ../desk
import ../rules/swift

pub view SwiftButton() {
  var is_open = false
  var message = ""
  var is_refused = false

  fn start() {
    dossier = swift.read_dossier(@message) else {
      @is_refused = true
      return
    }

    @is_open = false
    desk.add(dossier, :credit)
    toasts.show("Check what was filled in, and then enter the goods and the documents.")
  }

  <button on.click={@is_open = true}>"Paste a SWIFT message"</button>
  if @is_open {
    <dialog.Dialog aria-label="SWIFT message" on.close={@is_open = false}>
      <form on.submit={start()}>
        <h2>"Paste the credit"</h2>
        <label>
          "Text of the MT700"
          <textarea
            class="telex message"
            autofocus
            spellcheck="false"
            placeholder=":20:LC-204817\n:31D:270415CHINA\n:32B:USD187000,00"
            value={edit @message}
            on.input={@is_refused = false}
          ></textarea>
        </label>
        if @is_refused {
          <p class="danger" role="alert">
            "No credit number was found. Each field has to start with its tag, such as :20:."
          </p>
        }
        <footer>
          <button type="button" on.click={@is_open = false}>"Cancel"</button>
          <button class="primary">"Fill in the form"</button>
        </footer>
      </form>
    </dialog.Dialog>
  }
}
