import ./helpers { january_8 }
import ./sample

test "documents that repeat the credit have no differences" {
  expect find_all(sample.compliant(january_8)) == []
}

test "even a trailing space is found, in any term of any document" {
  (kind, term) = (each(Kind.all), each(Term.all))
  if need(kind, :term(term)) == :absent { return }
  var dossier = sample.compliant(january_8)
  dossier.shipment.document_to_edit(kind).terms.get_or_insert(term, "").add(" ")

  found = find_all(dossier)
  expect not found.is_empty()
  expect found.all(one => one.subject == :term(term) and (one.kind == kind or one.source == kind))
}

test "what the credit leaves open is compared with the bill of lading" {
  var dossier = sample.compliant(january_8)
  dossier.shipment.document_to_edit(:packing_list).gross_weight = 12_640
  expect find_all(dossier) == [
    Difference {
      kind: :packing_list,
      subject: :gross_weight,
      source: :bill_of_lading,
      expected: "12,460",
      found: "12,640",
    },
  ]
}

test "a document that the credit doesn't call for isn't compared" {
  var dossier = sample.compliant(january_8)
  dossier.shipment.document_to_edit(:origin).terms[:origin] = "VIETNAM"
  expect find_all(dossier).size == 1
  _ = dossier.credit.required.swap_remove(:origin)
  expect find_all(dossier) == []
}
