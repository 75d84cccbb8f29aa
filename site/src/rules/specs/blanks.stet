// What has to be entered before the papers can be judged.
import ../credit { Credit }
import ../dossier { Dossier }
import ../terms { Kind, Subject, Term }
import ./entries { in_credit, line_on, on_paper }
import ./form { are_terms_readable, is_removed, is_required, item_of }
import ./particulars { is_line_priced }
import ./sums { has_figures }

pub spec fn is_filled_in(dossier: Dossier) -> Bool {
  opaque
  is_credit_complete(dossier.credit)
    and is_history_complete(dossier)
    and (every kind: Kind { is_document_complete(dossier, kind) })
    and is_rest_ticked(dossier)
}

pub spec fn is_quotable(dossier: Dossier) -> Bool {
  opaque
  are_terms_readable(dossier)
    and not dossier.unreadable.has(:planned_day)
    and is_credit_complete(dossier.credit)
    and is_history_complete(dossier)
}

pub spec fn is_credit_complete(credit: Credit) -> Bool {
  has_basic_terms(credit)
    and not credit.issuing_bank.is_blank()
    and credit.amount is not none
    and credit.expiry is not none
    and credit.period is not none
    and (credit.cover_percent is not none or not is_required(credit, :insurance))
    and not credit.items.is_empty()
    and every item in credit.items {
      not item.description.is_blank() and item.quantity is not none
    }
}

spec fn has_basic_terms(credit: Credit) -> Bool {
  every term: Term {
    if term is :credit_number | :beneficiary | :applicant | :currency | :loading_port
        | :discharge_port {
      in_credit(credit, :term(term)) != :blank
    }
  }
}

pub spec fn is_history_complete(dossier: Dossier) -> Bool {
  every drawing in dossier.earlier {
    drawing.amount is not none
      and every item in dossier.credit.items { drawing.quantities.get(item.id) is some(some(_)) }
  }
}

pub spec fn is_document_complete(dossier: Dossier, kind: Kind) -> Bool {
  not is_required(dossier.credit, kind)
    or (has_particulars(dossier, kind) and shows_all(dossier, kind))
}

pub spec fn has_particulars(dossier: Dossier, kind: Kind) -> Bool {
  shipment = dossier.shipment
  document = shipment.documents.get(kind) else return false
  document.in_hand.originals is not none and match kind {
    :invoice => not document.number.is_blank() and shipment.total is not none
    :bill_of_lading => document.date is not none
      and shipment.shipped_on is not none
      and shipment.originals_issued is not none
    :insurance => document.date is not none and shipment.insured is not none
    :packing_list | :origin => true
  }
}

pub spec fn shows_all(dossier: Dossier, kind: Kind) -> Bool {
  every subject: Subject {
    if not is_removed(dossier.credit, subject) and has_to_show(dossier, kind, subject) {
      on_paper(dossier, kind, subject) != :blank
    }
  }
}

pub spec fn has_to_show(dossier: Dossier, kind: Kind, subject: Subject) -> Bool {
  opaque
  if item_of(subject) is some(id) and line_on(dossier, :invoice, id).quantity == 0 { return false }
  is_in_credit = in_credit(dossier.credit, subject) != :blank
  match subject {
    :term(:credit_number) => dossier.credit.wants_number_on_all
    :term(term) => is_in_credit and has_to_repeat(kind, term)
    :description(_) | :unit(_) => is_in_credit and kind == :invoice
    :price(_) => kind == :invoice
    :quantity(_) => kind == :invoice or kind == :packing_list
    :packages | :gross_weight => false
  }
}

spec fn has_to_repeat(kind: Kind, term: Term) -> Bool {
  match kind {
    :invoice => term is :beneficiary | :applicant | :trade_term | :currency
    :bill_of_lading =>
      term is :loading_port | :discharge_port | :consignee | :notify_party | :freight
    :insurance => term == :currency
    :origin => term == :origin
    :packing_list => false
  }
}

// The clerk has ticked off what the page doesn't compare.
pub spec fn is_rest_ticked(dossier: Dossier) -> Bool {
  (credit, shipment) = (dossier.credit, dossier.shipment)
  (credit.conditions.is_blank() or shipment.checked_conditions == credit.conditions)
    and every enclosure in credit.enclosures { shipment.enclosures_in_hand.has(enclosure.id) }
}

pub proof fn filled_in_has_figures(dossier: Dossier) {
  claim if is_filled_in(dossier) {
    dossier.deadline() is not none
      and has_figures(dossier)
      and every item in dossier.credit.items { is_line_priced(dossier, item) }
  }

  if not is_filled_in(dossier) { return }
  prove is_document_complete(dossier, :invoice) and is_document_complete(dossier, :bill_of_lading)
  prove every item in dossier.credit.items {
    line_on(dossier, :invoice, item.id).quantity == 0
      or (has_to_show(dossier, :invoice, :quantity(item.id))
        and has_to_show(dossier, :invoice, :price(item.id)))
  }
}
