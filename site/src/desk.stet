// The credits that are saved in this browser, and today's date.
import locale
import page
import storage
import time { Date }
import ./navigation { Step }
import ./rules/dossier { Dossier }

live saved = storage.records<Dossier>("credits")

pub live dossiers = @saved.all
pub live open_dossier = @dossiers.get(navigation.open_id)
pub live is_loading = @saved.is_loading

pub var today = local_today()

fn local_today() -> Date { locale.local_date(Clock.now()) else time.date(Clock.now()) }

// A deadline can pass while the page is left open overnight.
task follow_the_calendar {
  loop {
    await sleep(1m)
    @today = local_today()
  }
}

pub fn add(take dossier: Dossier, step: Step) {
  id = page.uuid()
  @saved.set(id, dossier)
  navigation.open(id, step)
}

// Changes the open dossier, and saves it.
pub fn change(make_change: fn(edit Dossier)) { @saved.change(navigation.open_id, make_change) }

pub fn delete(id: Str) {
  @saved.remove(id)
  navigation.close()
}
