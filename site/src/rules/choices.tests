import ./checks/texts
import ./helpers { january_8 }
import ./sample
import ./terms { Kind, Term }

fn saying(kind: Kind, term: Term, text: Str) -> Dossier {
  var dossier = sample.compliant(january_8)
  dossier.shipment.document_to_edit(kind).terms[term] = text
  dossier
}

fn first(dossier: Dossier) -> Difference { differences.find_all(dossier)[0] }

fn all_chosen(dossier: Dossier) -> List<Choice> {
  differences.find_all(dossier).map(difference => chosen(dossier, difference))
}

test "a cosmetic difference is kept, and a misspelled name can't be" {
  expect all_chosen(saying(:invoice, :applicant, "Nordlicht Handels GmbH Hamburg")) == [:keep]
  misspelled = saying(:invoice, :applicant, "NORDLIGHT HANDELS GMBH, HAMBURG")
  expect all_chosen(misspelled) == [:correct]
  expect offered(misspelled, first(misspelled)) == [:correct, :amend]
}

test "a consignee with words left out can't be kept, and a credit's number can't be amended" {
  to_order = saying(:bill_of_lading, :consignee, "TO ORDER")
  expect offered(to_order, first(to_order)) == [:correct, :amend]
  misquoted = saying(:invoice, :credit_number, "ELB-LC-204871")
  expect offered(misquoted, first(misquoted)) == [:correct]
}

test "another port needs the buyer only if the bill of lading shows it" {
  var dossier = saying(:invoice, :loading_port, "SHEKOU, CHINA")
  expect offered(dossier, first(dossier)) == [:correct]
  dossier.shipment.document_to_edit(:bill_of_lading).terms[:loading_port] = "SHEKOU, CHINA"
  expect all_chosen(dossier) == [:amend, :amend]
}

test "a port within a range may be kept, once the clerk says so" {
  var dossier = sample.compliant(january_8)
  dossier.credit.terms[:loading_port] = "ANY CHINESE PORT"
  expect all_chosen(dossier) == List.filled(5, Choice.correct)
  decide(edit dossier, first(dossier), :keep)
  expect all_chosen(dossier) == List.filled(5, Choice.keep)
}

test "goods may be described in general terms everywhere but on the invoice" {
  var dossier = sample.compliant(january_8)
  dossier.shipment.line_to_edit(:bill_of_lading, "panels").description = "LAMPS"
  dossier.shipment.line_to_edit(:invoice, "panels").description = "LAMPS"
  decide(edit dossier, first(dossier), :keep)
  expect all_chosen(dossier) == [:keep, :correct]
}

test "a decision lapses when the text changes" {
  var dossier = saying(:invoice, :applicant, "NORDLICHT HANDELS GMBH")
  decide(edit dossier, first(dossier), :keep)
  expect all_chosen(dossier) == [:keep]
  dossier.shipment.document_to_edit(:invoice).terms[:applicant] = "NORDLICHT GMBH"
  expect all_chosen(dossier) == [:correct]
}

test "a term is amended to only one text" {
  var dossier = saying(:invoice, :applicant, "SUEDLICHT AG")
  dossier.shipment.document_to_edit(:packing_list).terms[:applicant] = "WESTLICHT AG"
  for difference in differences.find_all(dossier) { decide(edit dossier, difference, :amend) }
  expect all_chosen(dossier) == [:correct, :amend]
}

test "an export agent may be the shipper, but can't issue the invoice" {
  kind = each(Kind.bill_of_lading, Kind.invoice)
  dossier = saying(kind, :beneficiary, "FUTIAN EXPORT AGENCY")
  expect offered(dossier, first(dossier)).has(:keep) == (kind == :bill_of_lading)
}

test "a port that looks unlike the credit's isn't kept until the clerk says so" {
  var dossier = saying(:invoice, :loading_port, "YANTIAN")
  dossier.credit.terms[:loading_port] = "CHINA MAIN PORT"
  expect all_chosen(dossier) == [:amend, :correct, :amend, :amend, :amend]
  expect offered(dossier, first(dossier)) == [:correct, :amend, :keep]
}

test "digits that are spaced differently can still be kept, with a warning" {
  dossier = saying(:invoice, :credit_number, "ELB-LC-204 817")
  expect all_chosen(dossier) == [:correct]
  expect offered(dossier, first(dossier)) == [:correct, :keep]
  expect texts.check(dossier)[0].detail.ends_with("only if it's the same number.")
}

test "a currency or a unit can be amended only to the invoice's" {
  var dossier = Dossier { ..saying(:insurance, :currency, "EUR"), earlier: [] }
  dossier.shipment.line_to_edit(:packing_list, "panels").unit = "CTNS"
  for one in differences.find_all(dossier) { expect offered(dossier, one) == [:correct] }
  dossier.shipment.document_to_edit(:invoice).terms[:currency] = "EUR"
  dossier.shipment.line_to_edit(:invoice, "panels").unit = "CTNS"
  for one in differences.find_all(dossier) { expect offered(dossier, one) == [:correct, :amend] }
}

test "a unit that's only respelled can still be kept after an earlier shipment" {
  var dossier = sample.compliant(january_8)
  dossier.shipment.line_to_edit(:invoice, "panels").unit = "PIECES"
  expect offered(dossier, first(dossier)) == [:correct, :keep]
  dossier.earlier.clear()
  expect offered(dossier, first(dossier)) == [:correct, :amend, :keep]
}
