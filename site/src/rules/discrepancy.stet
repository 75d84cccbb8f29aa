// The facts behind a finding that's the buyer's: what the credit requires, and what the papers
// show.
import json { Json }
import time { Date, days_between }
import ./dates
import ./deadline { Days }
import ./figures { Number }
import ./terms { Kind, Subject }

// All the shipments together, against the most that's allowed or else the least.
pub data Breach { is_over: Bool, limit: Number, earlier: Number, current: Number }

// A waiver is tied to these facts, so each case holds all that the letters print about it. `goods`
// is the credit's description of the item, if it's about one.
pub type Discrepancy =
  | late_shipment(latest: Date, shipped_on: Date)
  | expired(expiry: Date, day: Date)
  | late_presentation(period: Days, shipped_on: Date, day: Date)
  | amount(Breach)
  | quantity(id: Text, goods: Text, unit: Text, breach: Breach)
  | second_shipment(number: Int)
  | claused_bill
  | transshipment
  | wording(subject: Subject, goods: Text, expected: Text, found: Text, documents: List<Kind>)

pub Discrepancy is Json

// A discrepancy in words for the buyer and the bank. Only a wording names its documents.
pub data Statement { title: Text, required: Text, shown: Text, documents: Text = "" }

pub fn Discrepancy.describe(self, currency: Str) -> Statement {
  match self {
    :late_shipment(latest, shipped_on) => Statement {
      title: "Late shipment",
      required: "Shipment by {dates.show(latest)}",
      shown: "Shipment on {dates.show(shipped_on)}",
    }
    :expired(expiry, day) => Statement {
      title: "Credit expired",
      required: "Presentation by {dates.show(expiry)}",
      shown: "Presentation on {dates.show(day)}",
    }
    :late_presentation(period, shipped_on, day) => Statement {
      title: "Late presentation",
      required: "Presentation within {dates.days(period)} after shipment",
      shown: "Presentation on {dates.show(day)}, {dates.days(days_between(shipped_on, day))} after "
        + "shipment on {dates.show(shipped_on)}",
    }
    :amount(breach) => breach.describe(
      if breach.is_over { "Credit overdrawn" } else { "Credit underdrawn" },
      number => figures.money(currency, number),
    )
    :quantity(_, goods, unit, breach) => breach.describe(
      "{if breach.is_over { "Too much" } else { "Too little" }} shipped of {goods}",
      number => figures.measure(number, unit),
    )
    :second_shipment(number) => Statement {
      title: "Partial shipment",
      required: "A single shipment",
      shown: "Shipment number {number} under this credit",
    }
    :claused_bill => Statement {
      title: "Claused bill of lading",
      required: "A clean bill of lading",
      shown: "A clause that notes a defect in the goods or their packing",
    }
    :transshipment => Statement {
      title: "Transshipment",
      required: "No transshipment",
      shown: "Transshipment, not in containers",
    }
    :wording(subject, goods, expected, found, documents) => {
      is_about_goods = subject is :unit(_) | :price(_)
      prefix = if subject is :price(_) { "{currency.trim()} " } else { "" }
      Statement {
        title: "{subject.label()}{if is_about_goods { " of {goods}" } else { "" }} differs",
        required: prefix + expected,
        shown: prefix + found,
        documents: documents.map(kind => kind.title).join(", "),
      }
    }
  }
}

fn Breach.describe(self, title: Str, show: fn(Number) -> Text) -> Statement {
  shares = if @earlier == 0 { "" } else { " ({show(@earlier)} earlier and {show(@current)} now)" }
  Statement {
    title,
    required: if @is_over {
      "At most {show(@limit)}, including any tolerance"
    } else {
      "At least {show(@limit)}, since partial shipments are prohibited"
    },
    shown: show(@earlier + @current) + shares,
  }
}
