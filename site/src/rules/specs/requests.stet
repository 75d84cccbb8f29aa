// What an amendment request may ask for, and what granting it does to the credit.
import time { Date }
import ../credit { Credit }
import ../dossier { Dossier }
import ../finding { Change }
import ./remedies { is_called_for }

pub spec fn is_any_called_for(dossier: Dossier, today: Date) -> Bool {
  any change: Change {
    is_called_for(dossier, dossier.presentation_day(today), change)
  }
}

// The day that the documents can go to the bank, if the amendment is asked for today.
pub spec fn day_after_waiting(dossier: Dossier, today: Date) -> Date {
  dossier.presentation_day(today.plus_days(dossier.days_for_amendment else 0) else today)
}
