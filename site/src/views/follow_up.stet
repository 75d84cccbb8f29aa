// What the clerk does once a letter has been acted on.
import time { Date }
import widgets/dialog
import widgets/toasts
import ../desk
import ../navigation
import ../rules/amendment
import ../rules/dossier { Dossier }
import ../rules/drawings
import ../rules/finding { Change }
import ../rules/presenting
import ../rules/waivers { Declared }
import ./card { Card }
import ./fields { Checkbox }
import ./status { presented_on }

pub view AfterAmendment(dossier: Dossier, changes: List<Change>) {
  if dossier.shipment.requested != changes {
    <Card title="Once it's sent" about="Keep a record of what this letter asks for.">
      <div>
        <button on.click={desk.change(it => it.shipment.requested = changes)}>
          "Mark as sent"
        </button>
      </div>
    </Card>
  }
  if not dossier.shipment.requested.is_empty() {
    <Card
      title="What you asked for"
      about="If the amendment differs from this, edit the credit instead. Applying never shortens a deadline or lowers a limit."
    >
      for at, request in amendment.describe(dossier.credit, dossier.shipment.requested) key at {
        <p class="requested">"{request.name}: " <strong>{request.should_read}</strong></p>
      }
      <div><button on.click={apply_amendment(dossier)}>"Apply to the credit"</button></div>
    </Card>
  }
}

action apply_amendment(seen: Dossier) {
  skip if running

  detail = "Do this only once your bank has advised every change. The buyer's promise isn't enough."
  if not await dialog.confirm("Amend the credit?", detail: detail, accept: "Amend") { return }
  if has_changed_since(seen) { return }
  desk.change(amendment.grant_request)
  navigation.show(:check)
}

pub view BuyersAnswer(declared: Declared) {
  dossier = declared.dossier

  <Card title="The buyer's answer" about="Tick each discrepancy that the buyer has waived.">
    for at, one in declared.discrepancies key at {
      statement = one.describe(dossier.credit.term(:currency))
      // A tick is for the invoice that the clerk sees, even if another tab has just changed it.
      waiver = waivers.waiver_for(dossier, one)
      <Checkbox
        label="{statement.title}: {statement.shown}"
        is_checked={waivers.is_waived(dossier, one)}
        on.change={desk.set_waived(waiver, value)}
      />
    }
    if not dossier.is_presented()
        and declared.discrepancies.any(one => one is :expired(_, _) | :late_presentation(_, _, _)) {
      <small class="muted">
        "A waiver covers no later day than it names, so set “Day you'll present” on Check before you ask."
      </small>
    }
  </Card>
}

// This goes beside the bank's letter.
pub view PresentedMark(dossier: Dossier) {
  if dossier.shipment.presented_on is some(day) {
    <Card title={presented_on(day)} about="The findings and the bank's letter stay as they were.">
      <div><UnmarkButton/></div>
    </Card>
  } else if presenting.may_mark(dossier, desk.today) {
    <Card title="At the bank" about="If these papers reached the bank today, stop the countdown.">
      <div><button on.click={mark_as_presented(desk.today)}>"Mark as presented"</button></div>
    </Card>
  }
}

fn mark_as_presented(shown: Date) {
  if desk.mark(shown) { return }
  toasts.show("The day has changed, so nothing was marked. Check the letter again.", kind: :warning)
}

pub view UnmarkButton() {
  <button on.click={desk.unmark()}>"Not presented after all"</button>
}

pub view AfterPresenting(dossier: Dossier, has_discrepancies: Bool = false) {
  if not drawings.may_close(dossier, desk.today) { return }

  condition = if has_discrepancies {
    "the bank has paid or accepted these papers"
  } else {
    "these papers reached the bank in time"
  }

  <Card
    title="Once it's presented"
    about="If {condition} and more is to follow, count them among the earlier shipments."
  >
    <div>
      <button on.click={start_next_shipment(dossier, has_discrepancies)}>
        "Start the next shipment"
      </button>
    </div>
  </Card>
}

action start_next_shipment(seen: Dossier, has_discrepancies: Bool) {
  skip if running

  letter = if has_discrepancies { "letters" } else { "schedule" }
  detail =
    "Its amount and quantities are kept. Its documents are cleared, so print the {letter} first."
  is_agreed = if has_discrepancies {
    await dialog.confirm(
      "Has the bank paid or accepted the documents?",
      detail: "If so, this shipment is closed. {detail}",
      accept: "Yes",
      decline: "No",
    )
  } else {
    await dialog.confirm("Close this shipment?", detail: detail, accept: "Close it")
  }

  if not is_agreed { return }
  if has_changed_since(seen) { return }
  desk.start_next_shipment()
  navigation.show(:earlier)
}

// While a question is open, another tab may edit the credit, or Back may lead to a different one.
fn has_changed_since(seen: Dossier) -> Bool {
  if desk.open_dossier == seen { return false }
  toasts.show("The credit has changed meanwhile, so nothing was done.", kind: :warning)
  true
}
