// The part of the credit's form that says which documents it calls for, and what they have to show.
import icons { Icon }
import page
import ../desk
import ../rules/credit { Credit, Enclosure, is_always_required }
import ../rules/terms { Kind, listing_order }
import ./card { Card }
import ./credit_form { TermField }
import ./fields { Checkbox, CopiesFields, CountField, TextField }
import ./remove_button { RemoveButton }

pub view RequirementsForm(credit: Credit) {
  <Card
    title="Documents required"
    about="Field 46A. With no number, that's one original, or the full set of a bill of lading."
  >
    if credit.documents_as_sent != "" { <p class="telex">{credit.documents_as_sent}</p> }
    for kind in listing_order { <Requirement credit={credit} kind={kind}/> }
    for enclosure in credit.enclosures { <EnclosureFields enclosure={enclosure}/> }
    <div>
      <button on.click={add_enclosure()}><Icon name={icons.plus}/>"Add another document"</button>
    </div>
  </Card>
  <Particulars credit={credit}/>
}

view Requirement(credit: Credit, kind: Kind) {
  <div class="requirement" role="group" aria-label={kind.title}>
    <Checkbox
      label={kind.title}
      is_checked={credit.calls_for(kind)}
      is_disabled={is_always_required(kind)}
      on.change={desk.change(it => it.credit.set_required(kind, value))}
    />
    if credit.calls_for(kind) {
      <CopiesFields
        originals_field={:required(kind, :originals)}
        copies_field={:required(kind, :copies)}
        copies={credit.copies_of(kind)}
        on.change={desk.change(it => it.credit.required[kind] = value)}
      />
    }
  </div>
}

view EnclosureFields(enclosure: Enclosure) {
  <div class="requirement" role="group" aria-label={enclosure.title()}>
    <div class="removable">
      <TextField
        label="Other document"
        text={enclosure.name}
        on.change={save(Enclosure { ..enclosure, name: value })}
      />
      <RemoveButton
        name={enclosure.title()}
        on.remove={desk.change(
          it => it.credit.enclosures.retain(other => other.id != enclosure.id)
        )}
      />
    </div>
    <CopiesFields
      originals_field={:enclosure(enclosure.id, :originals)}
      copies_field={:enclosure(enclosure.id, :copies)}
      copies={enclosure.required}
      on.change={save(Enclosure { ..enclosure, required: value })}
    />
  </div>
}

fn add_enclosure() {
  id = page.uuid()
  desk.change(it => it.credit.enclosures.push(Enclosure { id }))
}

fn save(changed: Enclosure) { desk.change(it => it.change_enclosure(changed)) }

view Particulars(credit: Credit) {
  <Card
    title="What the documents must show"
    about="Leave blank whatever the credit doesn't mention."
  >
    <div class="fields">
      <TermField credit={credit} term={:consignee} example="such as TO ORDER"/>
      <TermField
        credit={credit}
        term={:notify_party}
        example="by name, even if it says “applicant”"
      />
      <TermField credit={credit} term={:freight} example="such as FREIGHT PREPAID"/>
      <TermField credit={credit} term={:origin}/>
      if credit.calls_for(:insurance) {
        <CountField
          field={:cover_percent}
          count={credit.cover_percent}
          hint="Of the invoice's value. It's 110 if not stated."
          on.change={desk.change(it => it.credit.cover_percent = value)}
        />
      }
    </div>
    <Checkbox
      label="Every document must quote the credit's number"
      is_checked={credit.wants_number_on_all}
      on.change={desk.change(it => it.credit.wants_number_on_all = value)}
    />
    <TextField
      label="Other conditions"
      text={credit.conditions}
      hint="Field 47A. You'll be asked to check these by hand."
      on.change={desk.change(it => it.credit.conditions = value)}
    />
  </Card>
}
