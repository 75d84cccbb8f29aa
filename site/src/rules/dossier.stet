// Everything that's kept about one credit.
import json { Json }
import time { Date }
import ./credit { Credit }
import ./deadline { Days }
import ./figures { Figure }
import ./shipment { Shipment }

// An earlier partial shipment, with its quantities by item.
pub data Drawing {
  key id: Text,
  reference: Text = "",
  shipped_on: Date? = none,
  amount: Figure? = none,
  quantities: Map<Text, Figure?> = Map(),
}

pub data Dossier {
  credit: Credit = Credit {},
  earlier: List<Drawing> = [],
  shipment: Shipment = Shipment {},
  presenting_bank: Text = "",
  instructions: Text = "",
  days_for_amendment: Days? = 7,
}

pub Dossier is Json { is_saved = true }

pub fn Drawing.quantity(self, id: Str) -> Figure? { try @quantities.get(id) }

pub fn Dossier.deadline(self) -> Date? {
  deadline.last_day(try @credit.expiry, try @shipment.shipped_on, try @credit.period)
}

pub fn Dossier.presentation_day(self, today: Date) -> Date {
  deadline.presentation_day(today, @shipment.planned_day, @shipment.shipped_on)
}
