// What the credit and each document say, and where they differ.
import ../credit { Credit }
import ../differences { Difference }
import ../dossier { Dossier }
import ../figures { Figure, units_in }
import ../finding { Finding }
import ../shipment { Line }
import ../terms { Kind, Subject, Term }
import ./form { is_removed, is_required }

pub type Entry = blank | wording(Text) | figure(Figure)

spec fn wording(text: Text) -> Entry {
  if text.is_blank() { :blank } else { :wording(text) }
}

spec fn figure(entered: Figure?) -> Entry {
  if entered is some(number) { :figure(number) } else { :blank }
}

// The fields that each document has.
pub spec fn has_field(kind: Kind, subject: Subject) -> Bool {
  match subject {
    :term(term) => has_term(kind, term)
    :description(_) | :unit(_) | :quantity(_) | :packages => true
    :gross_weight => kind != :insurance
    :price(_) => kind == :invoice
  }
}

spec fn has_term(kind: Kind, term: Term) -> Bool {
  if term is :credit_number | :beneficiary | :loading_port | :discharge_port | :vessel | :marks {
    return true
  }

  match kind {
    :invoice => term is :applicant | :trade_term | :origin | :currency
    :packing_list | :origin => term is :applicant | :origin
    :bill_of_lading => term is :consignee | :notify_party | :freight
    :insurance => term == :currency
  }
}

pub spec fn line_on(dossier: Dossier, kind: Kind, id: Text) -> Line {
  document = dossier.shipment.documents.get(kind) else return Line {}
  document.lines.get(id) else Line {}
}

// It's blank too if the credit doesn't call for the document, or the document has no such field.
pub spec fn on_paper(dossier: Dossier, kind: Kind, subject: Subject) -> Entry {
  if not is_required(dossier.credit, kind) or not has_field(kind, subject) { return :blank }
  document = dossier.shipment.documents.get(kind) else return :blank
  match subject {
    :term(term) => wording(document.terms.get(term) else "")
    :packages => figure(document.packages)
    :gross_weight => figure(document.gross_weight)
    :description(id) => wording(line_on(dossier, kind, id).description)
    :unit(id) => wording(line_on(dossier, kind, id).unit)
    :quantity(id) => figure(line_on(dossier, kind, id).quantity)
    :price(id) => figure(line_on(dossier, kind, id).price)
  }
}

pub spec fn in_credit(credit: Credit, subject: Subject) -> Entry {
  match subject {
    :term(term) => wording(credit.terms.get(term) else "")
    :description(id) =>
      wording(credit.items.first_where(item => item.id == id)?.description else "")
    :unit(id) => wording(credit.items.first_where(item => item.id == id)?.unit else "")
    :price(id) => figure(credit.items.first_where(item => item.id == id)?.price)
    :packages | :gross_weight | :quantity(_) => :blank
  }
}

// The document that the others have to follow, if the credit is silent.
pub spec fn leader(dossier: Dossier, subject: Subject) -> Kind? {
  if in_credit(dossier.credit, subject) != :blank { return none }
  if on_paper(dossier, :bill_of_lading, subject) != :blank { return :bill_of_lading }
  if on_paper(dossier, :invoice, subject) != :blank { return :invoice }
  if on_paper(dossier, :packing_list, subject) != :blank { return :packing_list }
  if on_paper(dossier, :insurance, subject) != :blank { return :insurance }
  if on_paper(dossier, :origin, subject) != :blank { :origin } else { none }
}

pub spec fn expected(dossier: Dossier, subject: Subject) -> Entry {
  kind = leader(dossier, subject) else return in_credit(dossier.credit, subject)
  on_paper(dossier, kind, subject)
}

pub spec fn differs(dossier: Dossier, kind: Kind, subject: Subject) -> Bool {
  opaque
  found = on_paper(dossier, kind, subject)
  found != :blank and found != expected(dossier, subject)
}

// Whether a text gives an entry just as it was entered.
pub spec fn quotes(text: Text, entry: Entry) -> Bool {
  match entry {
    :blank => text.is_blank()
    :wording(entered) => text == entered
    :figure(entered) => not text.is_blank() and units_in(text) == entered.units
  }
}

// Whether a difference has both sides right, and says where each is from.
pub spec fn is_faithful(dossier: Dossier, difference: Difference) -> Bool {
  opaque
  difference.source == leader(dossier, difference.subject)
    and quotes(difference.expected, expected(dossier, difference.subject))
    and quotes(difference.found, on_paper(dossier, difference.kind, difference.subject))
}

pub spec fn shows_every_difference(dossier: Dossier, findings: [Finding]) -> Bool {
  opaque
  every subject: Subject {
    every kind: Kind {
      if not is_removed(dossier.credit, subject) and differs(dossier, kind, subject) {
        any found in findings {
          found.difference is some(one)
            and one.kind == kind
            and one.subject == subject
            and is_faithful(dossier, one)
        }
      }
    }
  }
}
