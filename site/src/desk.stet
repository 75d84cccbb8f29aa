// The credits that are saved in this browser, and today's date.
import locale
import page
import storage
import time { Date }
import ./navigation { Step }
import ./rules/dossier { Dossier }
import ./rules/drawings
import ./rules/presenting
import ./rules/shipment { Waiver }
import ./rules/waivers

live saved = storage.records<Dossier>("credits")

pub live dossiers = @saved.all
pub live open_dossier = @dossiers.get(navigation.open_id)
pub live is_loading = @saved.is_loading

pub var today = local_today()

fn local_today() -> Date { locale.local_date(Clock.now()) else time.date(Clock.now()) }

// A deadline can pass while the page is left open overnight.
task follow_the_calendar {
  loop {
    await sleep(1m)
    @today = local_today()
  }
}

pub fn add(take dossier: Dossier, step: Step) {
  id = page.uuid()
  @saved.set(id, dossier)
  navigation.open(id, step)
}

// Changes the open dossier and saves it, unless its papers have been presented.
pub fn change(make_change: fn(edit Dossier)) {
  save(it => presenting.change_entries(edit it, make_change))
}

// `shown` is the date on the letter, which may be over, since `today` lags behind the clock. Then
// this only brings `today` up to date, and returns false.
pub fn mark(shown: Date) -> Bool {
  // A mark records what the clock says at the click, and only if that's the day that was shown.
  claim before presenting.mark(_, day) { last local_today returned day and day == shown }

  now = local_today()
  @today = now
  if now != shown { return false }
  change(it => presenting.mark(edit it, now))
  true
}

// These three are all that can be done to presented papers.
pub fn set_waived(waiver: Waiver, is_ticked: Bool) {
  save(it => waivers.set_waived(edit it, waiver, is_ticked))
}

pub fn unmark() { save(presenting.unmark) }

pub fn start_next_shipment() {
  id = page.uuid()
  save(it => drawings.start_next(edit it, id))
}

fn save(make_change: fn(edit Dossier)) { @saved.change(navigation.open_id, make_change) }

pub fn delete(id: Str) {
  @saved.remove(id)
  navigation.close()
}
