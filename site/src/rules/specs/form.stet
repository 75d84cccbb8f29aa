// What's on the form, and when it can be read.
import ../credit { Credit }
import ../dossier { Dossier }
import ../terms { Kind, Subject }
import ../unreadable { Field }

pub spec fn is_required(credit: Credit, kind: Kind) -> Bool {
  kind == :invoice or kind == :bill_of_lading or credit.required.has(kind)
}

pub spec fn item_of(subject: Subject) -> Text? {
  match subject {
    :description(id) | :unit(id) | :quantity(id) | :price(id) => id
    else => none
  }
}

// Whether a subject is about an item that the credit no longer has.
pub spec fn is_removed(credit: Credit, subject: Subject) -> Bool {
  item_of(subject) is some(id) and every item in credit.items { item.id != id }
}

pub spec fn is_readable(dossier: Dossier) -> Bool {
  every field, _ in dossier.unreadable { has_left_the_form(dossier, field) }
}

// The same, for just the Credit and Earlier shipments steps.
pub spec fn are_terms_readable(dossier: Dossier) -> Bool {
  every field, _ in dossier.unreadable {
    is_on_a_document(field) or field == :planned_day or has_left_the_form(dossier, field)
  }
}

spec fn is_on_a_document(field: Field) -> Bool {
  field is :in_hand(_, _)
    | :stated(_, _)
    | :total
    | :charges
    | :deduction
    | :originals_issued
    | :insured
    | :dated(_)
    | :shipped_on
    | :covered_from
}

// A field counts unless it has gone with its document, its item or its shipment.
pub spec fn has_left_the_form(dossier: Dossier, field: Field) -> Bool {
  credit = dossier.credit
  (document_of(field) is some(kind) and not is_required(credit, kind))
    or (field is :enclosure(id, _) and every other in credit.enclosures { other.id != id })
    or (subject_of(field) is some(subject) and is_removed(credit, subject))
    or (shipment_of(field) is some(id) and every drawing in dossier.earlier { drawing.id != id })
}

spec fn document_of(field: Field) -> Kind? {
  match field {
    :required(kind, _) | :in_hand(kind, _) | :stated(kind, _) | :dated(kind) => kind
    :cover_percent | :insured | :covered_from => :insurance
    else => none
  }
}

spec fn subject_of(field: Field) -> Subject? {
  match field {
    :ordered(subject) | :stated(_, subject) => subject
    :shipped(_, item) => :quantity(item)
    else => none
  }
}

spec fn shipment_of(field: Field) -> Text? {
  match field {
    :drawn(id) | :shipped(id, _) | :shipped_earlier_on(id) => id
    else => none
  }
}
