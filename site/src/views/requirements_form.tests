import test_tabs { css, in_row, role }
import ../rules/credit { Copies }
import ../rules/sample
import ./browsing { open_saved, show_step, stamp, today }

with test_tabs

test "a document that's unticked and ticked again is needed in the same numbers" {
  var dossier = sample.compliant(today)
  dossier.shipment.document_to_edit(:packing_list).in_hand = Copies { originals: 1, copies: 0 }

  tab = open_saved(dossier, "credit")
  expect stamp(tab) == "needs correction"
  tab.click(role(:checkbox, "Packing list"))
  expect stamp(tab) == "ready to present"
  tab.reload()
  tab.click(role(:checkbox, "Packing list"))
  show_step(tab, "Letter")
  expect tab.is_visible("There's no letter yet")
  expect tab.texts(css("article p"))
    == ["The bank needs 2 originals and 2 copies, and you have 1 original."]
}

test "with every document unticked and ticked again, each shows the numbers it had" {
  set_time_limit(120s)
  var dossier = sample.compliant(today)
  for at, kind in Kind.all {
    dossier.credit.required[kind] = Copies { originals: 20 + at, copies: 30 + at }
  }

  tab = open_saved(dossier, "credit")
  optional = Kind.all.filter(kind => not is_always_required(kind))
  for kind in optional + optional.reversed() { tab.press_in(role(:checkbox, kind.title), "space") }
  tab.reload()
  for at, kind in Kind.all {
    shown = ["Originals", "Copies"].map(label => tab.value(in_row(kind.title, label)))
    expect (kind, shown) == (kind, ["{20 + at}", "{30 + at}"])
  }
}
