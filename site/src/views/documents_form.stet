// A tab for each document that the credit calls for, and one for those that are only ticked off.
import widgets/tabs
import ../desk
import ../navigation
import ../rules/credit { Credit }
import ../rules/dossier { Dossier }
import ../rules/finding { Finding, Place }
import ./card { Card }
import ./document_form { DocumentForm }
import ./fields { Checkbox, Entries }
import ./status { FindingCount }

pub fn sheets(credit: Credit) -> List<Place> {
  compared = credit.documents().map(kind => Place.document(kind))
  has_others = not credit.enclosures.is_empty() or not credit.conditions.is_blank()
  if has_others { compared + [:enclosures] } else { compared }
}

// The address may name a document that the credit no longer calls for.
pub fn open_sheet(credit: Credit) -> Place {
  if sheets(credit).has(navigation.sheet) { navigation.sheet } else { :document(:invoice) }
}

pub view DocumentsForm(dossier: Dossier, findings: List<Finding>) {
  <tabs.Tabs
    id="sheets"
    class="sheets"
    aria-label="Documents to enter"
    items={sheets(dossier.credit)}
    selected={open_sheet(dossier.credit)}
    on.select={navigation.go_to(value)}
  >
    view label(place) {
      {tab_label(place)}
      <FindingCount findings={findings.filter(found => found.place == place)}/>
    }
  </tabs.Tabs>
  <tabs.Panel id="sheets" class="stack">
    <Entries dossier={dossier}>
      if open_sheet(dossier.credit) is :document(kind) {
        <DocumentForm key={kind.name} dossier={dossier} kind={kind}/>
      } else {
        <Checklist dossier={dossier}/>
      }
    </Entries>
  </tabs.Panel>
}

table tab_label(place: Place) -> Text {
  :document(:invoice)   => "Invoice"
  :document(:insurance) => "Insurance"
  else                  => place.title()
}

view Checklist(dossier: Dossier) {
  live conditions = dossier.credit.conditions

  <Card
    title="Other documents and conditions"
    about="This page doesn't compare these, so check them yourself."
  >
    for enclosure in dossier.credit.enclosures {
      <Checkbox
        label="{enclosure.title()}: {enclosure.needed().describe()} in hand"
        is_checked={dossier.shipment.enclosures_in_hand.has(enclosure.id)}
        on.change={set_in_hand(enclosure.id, value)}
      />
    }
    if not @conditions.is_blank() {
      <p class="telex">{@conditions}</p>
      <Checkbox
        label="The documents meet these conditions"
        is_checked={dossier.shipment.checked_conditions == @conditions}
        on.change={set_checked(if value { @conditions } else { "" })}
      />
    }
  </Card>
}

fn set_in_hand(id: Str, is_in_hand: Bool) {
  desk.change(it => {
    it.shipment.enclosures_in_hand.retain(other => other != id)
    if is_in_hand { it.shipment.enclosures_in_hand.push(id) }
  })
}

fn set_checked(conditions: Str) {
  desk.change(it => it.shipment.checked_conditions = conditions)
}
