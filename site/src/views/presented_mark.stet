// Marking papers as presented, and taking the mark off.
import time { Date }
import widgets/toasts
import ../desk
import ../rules/dossier { Dossier }
import ../rules/presenting
import ./card { Card }
import ./status { presented_on }

// This goes beside the bank's letter.
pub view PresentedMark(dossier: Dossier) {
  if dossier.shipment.presented_on is some(day) {
    <Card title={presented_on(day)} about="The findings and the bank's letter stay as they were.">
      <div><UnmarkButton/></div>
    </Card>
  } else if presenting.may_mark(dossier, desk.today) {
    <Card title="At the bank" about="If these papers reached the bank today, stop the countdown.">
      <div><button on.click={mark_as_presented(desk.today)}>"Mark as presented"</button></div>
    </Card>
  }
}

fn mark_as_presented(shown: Date) {
  if desk.mark(shown) { return }
  toasts.show("The day has changed, so nothing was marked. Check the letter again.", kind: :warning)
}

pub view UnmarkButton() {
  <button on.click={desk.unmark()}>"Not presented after all"</button>
}
