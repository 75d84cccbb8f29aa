// Finds every place where a document's text isn't exactly what it should be.
import ./credit { Credit }
import ./dossier { Dossier }
import ./specs/entries { differs, in_credit, is_faithful, leader, on_paper }
import ./specs/form { is_removed }
import ./terms { Kind, Subject, Term, listing_order, need }
import ./wording

// `source` is the document that has the expected text, or none if that's the credit.
pub data Difference { kind: Kind, subject: Subject, source: Kind?, expected: Text, found: Text }

pub fn subjects(credit: Credit) -> List<Subject> {
  claim every subject: Subject { result.has(subject) == not is_removed(credit, subject) }
  claim every term: Term { result.has(:term(term)) }
  claim result.has(:packages) and result.has(:gross_weight)
  claim every item in credit.items {
    result.has(:description(item.id))
      and result.has(:quantity(item.id))
      and result.has(:unit(item.id))
      and result.has(:price(item.id))
  }

  var found = Term.all.map(term => Subject.term(term))
  for item in credit.items {
    found.extend([:description(item.id), :quantity(item.id), :unit(item.id), :price(item.id)])
  }

  found + [:packages, :gross_weight]
}

// Whether a document that the credit calls for says anything about a subject.
pub fn is_stated(dossier: Dossier, kind: Kind, subject: Subject) -> Bool {
  claim result == (on_paper(dossier, kind, subject) != :blank)

  dossier.credit.calls_for(kind)
    and need(kind, subject) != :absent
    and not dossier.shipment.says(kind, subject).is_blank()
}

// Where the credit is silent, the documents still have to agree with each other.
fn source_of(dossier: Dossier, subject: Subject) -> Kind? {
  claim result == leader(dossier, subject)

  if not dossier.credit.says(subject).is_blank() { return none }
  Kind.all.first_where(kind => is_stated(dossier, kind, subject))
}

pub fn find(dossier: Dossier, kind: Kind, subject: Subject) -> Difference? {
  claim (result is not none) == differs(dossier, kind, subject)
  claim if result is some(one) {
    one.kind == kind and one.subject == subject and is_faithful(dossier, one)
  }

  if not is_stated(dossier, kind, subject) { return none }
  source = source_of(dossier, subject)
  expected = match source {
    some(other) => dossier.shipment.says(other, subject)
    none => dossier.credit.says(subject)
  }

  found = dossier.shipment.says(kind, subject)
  if found == expected { none } else { Difference { kind, subject, source, expected, found } }
}

pub fn find_all(dossier: Dossier) -> List<Difference> {
  claim are_all(dossier, result)

  subjects(dossier.credit)
    .flat_map(subject => Kind.all.filter_map(kind => find(dossier, kind, subject)))
}

// The other documents' descriptions of the same item that could contradict this one, which only the
// clerk can judge.
pub fn other_descriptions(dossier: Dossier, difference: Difference) -> List<(Kind, Text)> {
  subject = difference.subject
  if subject is not :description(_) { return [] }
  in_view = [difference.found, dossier.credit.says(subject)]
  listing_order.filter_map(kind => {
    text = dossier.shipment.says(kind, subject)
    is_new = in_view.all(shown => wording.likeness(shown, text) != :cosmetic)
    if is_stated(dossier, kind, subject) and is_new { (kind, text) } else { none }
  })
}

// Whether a list has each difference that `find` gives, and no other.
pub spec fn are_all(dossier: Dossier, listed: [Difference]) -> Bool {
  (every one in listed {
    not is_removed(dossier.credit, one.subject) and find(dossier, one.kind, one.subject) == one
  })
    and every subject: Subject {
      every kind: Kind {
        if not is_removed(dossier.credit, subject) and find(dossier, kind, subject) is some(one) {
          listed.has(one)
        }
      }
    }
}

// A text that differs from the credit's by as little as one character is a difference.
pub proof fn nothing_is_overlooked(dossier: Dossier, kind: Kind, subject: Subject) {
  spec expected = dossier.credit.says(subject)
  spec found = dossier.shipment.says(kind, subject)

  require is_stated(dossier, kind, subject) and not expected.is_blank() and found != expected

  claim find(dossier, kind, subject) == Difference { kind, subject, source: none, expected, found }
}

// If two documents disagree, at least one of them has a difference.
pub proof fn documents_have_to_agree(dossier: Dossier, a: Kind, b: Kind, subject: Subject) {
  require is_stated(dossier, a, subject) and is_stated(dossier, b, subject)
  require dossier.shipment.says(a, subject) != dossier.shipment.says(b, subject)
  claim find(dossier, a, subject) is not none or find(dossier, b, subject) is not none
}
