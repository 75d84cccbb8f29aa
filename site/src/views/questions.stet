// What an action checks between the clerk's yes and a step that can't be undone.
import widgets/toasts
import ../desk
import ../rules/dossier { Dossier }

// While a question is open, another tab may edit the credit, or Back may lead to a different one.
pub fn has_changed_since(seen: Dossier) -> Bool {
  if desk.open_dossier == seen { return false }
  toasts.show("The credit has changed meanwhile, so nothing was done.", kind: :warning)
  true
}
