// Saves a credit to a file, opens such a file, and deletes a credit.
import browser
import icons { Icon }
import json
import uploads
import widgets/dialog
import widgets/menus
import widgets/toasts
import ../desk
import ../navigation
import ../rules/dossier { Dossier }

pub view CreditMenu(dossier: Dossier) {
  <menus.Menu class="ghost icon" aria-label="More">
    view label() { <Icon name={icons.ellipsis}/> }
    <menus.MenuItem
      on.click={Files.download(File([json.encode(dossier)], "{dossier.credit.title()}.json"))}
    >
      "Save to a file"
    </menus.MenuItem>
    <menus.MenuItem on.click={ask_to_delete(navigation.open_id)}>
      "Delete this credit"
    </menus.MenuItem>
  </menus.Menu>
}

action ask_to_delete(id: Text) {
  skip if running

  detail = "Its terms, shipments and documents will be removed from this browser."
  if await dialog.confirm(
    "Delete this credit?",
    detail: detail,
    accept: "Delete",
    is_destructive: true,
  ) {
    desk.delete(id)
  }
}

pub view OpenFileButton() {
  <uploads.FileButton accept=".json" on.files={for file in value { open_file(file) }}>
    "Open a file"
  </uploads.FileButton>
}

// A file always becomes a new entry, so an old copy can't overwrite newer work.
action open_file(file: File) {
  queue if running

  text = await Files.read_text(file)
  if Dossier.from_file(text else "") is some(dossier) {
    desk.add(dossier, :check)
  } else {
    toasts.show("That isn't a file that this page saved.", kind: :error)
  }
}
