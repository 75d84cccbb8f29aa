// Where the clerk is. It's kept in the address, so that Back and a reload both work.
import router
import ./rules/finding { Place }
import ./rules/terms { Kind }

pub table Step | label: Str {
  credit       | "Credit"
  earlier      | "Earlier shipments"
  documents    | "Documents"
  check        | "Check"
  letter       | "Letter"
}

pub live open_id = router.query("credit") else ""
pub live step = Step.from_name(router.query("step") else "") else :credit

// The part of the Documents step that's showing.
pub live sheet = sheet_named(router.query("sheet") else "")

fn sheet_named(name: Str) -> Place {
  if name == "others" { :enclosures } else { :document(Kind.from_name(name) else :invoice) }
}

pub fn open(id: Str, step: Step) { router.push("/?credit={id}&step={step.name}") }

pub fn close() { router.replace("/") }

pub fn show(step: Step) { open(@open_id, step) }

pub fn go_to(place: Place) {
  match place {
    :credit => show(:credit)
    :earlier => show(:earlier)
    :document(kind) => show_sheet(kind.name)
    :enclosures => show_sheet("others")
    :presentation => show(:check)
  }
}

fn show_sheet(name: Str) {
  router.push("/?credit={@open_id}&step=documents&sheet={name}")
}
