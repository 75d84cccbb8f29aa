// The fields that take a figure. Text that can't be read as one leaves the figure blank, and the
// dossier keeps the text under its field.
import json { Json }
import ./dossier { Dossier }
import ./finding { Place }
import ./terms { Kind, Subject }

pub type Side = over | under

pub table Sort | label: Str {
  originals    | "Originals"
  copies       | "Copies"
}

// The texts are the ids of enclosures, earlier shipments and items.
pub type Field =
  | amount
  | amount_tolerance(Side)
  | quantity_tolerance(Side)
  | period
  | cover_percent
  | ordered(Subject)
  | required(Kind, Sort)
  | enclosure(Text, Sort)
  | drawn(Text)
  | shipped(drawing: Text, item: Text)
  | in_hand(Kind, Sort)
  | stated(Kind, Subject)
  | total
  | charges
  | deduction
  | originals_issued
  | insured

pub Field is Json

pub fn Field.place(self) -> Place {
  match self {
    :amount | :amount_tolerance(_) | :quantity_tolerance(_) | :period | :cover_percent => :credit
    :ordered(_) | :required(_, _) | :enclosure(_, _) => :credit
    :drawn(_) | :shipped(_, _) => :earlier
    :in_hand(kind, _) | :stated(kind, _) => :document(kind)
    :total | :charges | :deduction => :document(:invoice)
    :originals_issued => :document(:bill_of_lading)
    :insured => :document(:insurance)
  }
}
