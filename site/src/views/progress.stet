// A form, with the state of the check beside it.
import icons { Icon }
import ../desk
import ../navigation
import ../rules/dates
import ../rules/dossier { Dossier }
import ../rules/examination { verdict }
import ../rules/finding { Finding, Place }
import ./documents_form { sheets }
import ./status { Stamp, countdown, presented_on, tone_for }

pub view WithProgress(dossier: Dossier, findings: List<Finding>, place: Place, children: view()) {
  <div class="with-side">
    <div class="stack">
      if dossier.is_presented() {
        <p class="panel">
          "These entries stay as they were presented. To change them, first start the next shipment or "
          "choose “Not presented after all”, both on Letter."
        </p>
      }
      children()
      <NextButton places={[Place.credit, Place.earlier] + sheets(dossier.credit)} place={place}/>
    </div>
    <aside class="panel stack" aria-label="Progress">
      <Stamp verdict={verdict(dossier, findings)}/>
      if dossier.shipment.presented_on is some(day) {
        <p>{presented_on(day)}</p>
      } else if dossier.deadline() is some(day) {
        <p>"Present by " <strong>{dates.show(day)}</strong> " · {countdown(desk.today, day)}"</p>
      }
      <Outstanding place={place} findings={findings.filter(found => found.place == place)}/>
    </aside>
  </div>
}

view Outstanding(place: Place, findings: List<Finding>) {
  <h2>{place.title()}</h2>
  if findings.is_empty() { <p class="muted">"Nothing is outstanding here."</p> }
  for at, found in findings key at {
    <p class="note {tone_for(found.remedy)}">
      if found.remedy == :enter {
        "To enter: {found.title}"
      } else {
        <strong>{found.title}</strong>
        <small>{found.detail}</small>
      }
    </p>
  }
}

view NextButton(places: List<Place>, place: Place) {
  live next = places.get((places.find(place) else 0) + 1)

  <button
    class="primary"
    on.click={if @next is some(next) { navigation.go_to(next) } else { navigation.show(:check) }}
  >
    "Next: {@next?.title() else "Check"}"
    <Icon name={icons.arrow_right}/>
  </button>
}
