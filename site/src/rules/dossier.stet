// Everything that's kept about one credit.
import json { Json }
import time { Date, days_between }
import ./credit { Credit, Enclosure }
import ./deadline { Days }
import ./figures { Figure }
import ./shipment { Shipment }
import ./unreadable { Field }

// An earlier partial shipment, with its quantities by item.
pub data Drawing {
  key id: Text,
  reference: Text = "",
  shipped_on: Date? = none,
  amount: Figure? = none,
  quantities: Map<Text, Figure?> = Map(),
}

pub data Dossier {
  credit: Credit = Credit {},
  earlier: List<Drawing> = [],
  shipment: Shipment = Shipment {},
  presenting_bank: Text = "",
  instructions: Text = "",
  days_for_amendment: Days? = 7,
  // What was typed in place of a figure or a date, wherever it can't be read as one.
  unreadable: Map<Field, Text> = Map(),
}

pub Dossier is Json { is_saved = true }

pub fn Drawing.quantity(self, id: Str) -> Figure? { try @quantities.get(id) }

// Some blanks stand for a usual value, which mustn't be checked in place of what was typed.
pub fn Dossier.can_read(self, fields: [Field]) -> Bool {
  fields.all(field => not @unreadable.has(field))
}

pub fn Dossier.change_enclosure(edit self, changed: Enclosure) {
  claim if any one in old @credit.enclosures { one.id == changed.id } {
    @credit.enclosures.has(changed)
  }

  // No document is in hand but one that was ticked with just this name and these numbers.
  claim every enclosure in @credit.enclosures {
    if @shipment.enclosures_in_hand.has(enclosure.id) {
      (old @credit.enclosures).has(enclosure)
        and (old @shipment.enclosures_in_hand).has(enclosure.id)
    }
  }

  // No other tick is lost.
  claim every id in old @shipment.enclosures_in_hand {
    if id != changed.id or (old @credit.enclosures).has(changed) {
      @shipment.enclosures_in_hand.has(id)
    }
  }

  if @credit.enclosures.has(changed) { return }
  @credit.enclosures =
    @credit.enclosures.map(one => if one.id == changed.id { changed } else { one })
  @shipment.enclosures_in_hand.retain(id => id != changed.id)
}

// The last day to present, once the expiry, the shipping date and the period are all entered.
pub fn Dossier.deadline(self) -> Date? {
  claim if @credit.expiry is some(expiry)
      and @shipment.shipped_on is some(shipped_on)
      and @credit.period is some(period) {
    result is some(last_day) and every day: Date {
      (day <= last_day) == (day <= expiry and days_between(shipped_on, day) <= period)
    }
  }

  deadline.last_day(try @credit.expiry, try @shipment.shipped_on, try @credit.period)
}

pub fn Dossier.is_presented(self) -> Bool { @shipment.presented_on is not none }

// Every check takes its day from here, so the calendar stops for papers that have been presented.
pub fn Dossier.presentation_day(self, today: Date) -> Date {
  spec days = [today, @shipment.planned_day else today, @shipment.shipped_on else today]
  claim if @shipment.presented_on is some(presented_on) {
    result == presented_on
  } else {
    days.has(result) and every day in days { day <= result }
  }

  @shipment.presented_on
    else deadline.presentation_day(today, @shipment.planned_day, @shipment.shipped_on)
}

pub fn Dossier.from_file(text: Str) -> Dossier? {
  dossier = try json.try_decode<Dossier>(text)

  // Every field has a default, so some other program's JSON would read as a blank dossier.
  if dossier == Dossier {} or not dossier.has_distinct_ids() { none } else { dossier }
}

fn Dossier.has_distinct_ids(self) -> Bool {
  ids = @credit.items.map(item => item.id)
    + @credit.enclosures.map(enclosure => enclosure.id)
    + @earlier.map(drawing => drawing.id)
  Set.of(ids).size == ids.size
}
