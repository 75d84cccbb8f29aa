// The form for one document. Each field is compared as it's typed.
import ../desk
import ../rules/checks/gaps
import ../rules/credit { Item }
import ../rules/differences
import ../rules/dossier { Dossier }
import ../rules/shipment { Document, Line }
import ../rules/terms { Kind, Subject, Term, need }
import ./card { Card }
import ./comparison { DifferenceView }
import ./fields { CopiesFields, DateField, FigureField, TextField }
import ./particulars { Particulars }

pub view DocumentForm(dossier: Dossier, kind: Kind) {
  live document = dossier.shipment.document(kind)

  <Card
    title={kind.title}
    about="Type or paste from the document itself, and not from the credit. Leave blank what it doesn't show."
  >
    <div class="fields">
      <div class="pair">
        <TextField
          label="Number"
          text={@document.number}
          on.change={change(kind, it => it.number = value)}
        />
        <DateField
          field={:dated(kind)}
          date={@document.date}
          on.change={change(kind, it => it.date = value)}
        />
      </div>
      <CopiesFields
        originals_field={:in_hand(kind, :originals)}
        copies_field={:in_hand(kind, :copies)}
        copies={@document.in_hand}
        on.change={change(kind, it => it.in_hand = value)}
      />
    </div>
    <Particulars dossier={dossier} kind={kind}/>
  </Card>
  <Card title="Wording">
    <div class="fields">
      for term in Term.all {
        <SubjectField dossier={dossier} kind={kind} subject={:term(term)}/>
      }
    </div>
  </Card>
  <Card title="Goods" about="Enter a quantity of 0 for an item that isn't in this shipment.">
    if dossier.credit.items.is_empty() { <p class="empty">"Add the goods to the credit first."</p> }
    for item in dossier.credit.items {
      <LineFields dossier={dossier} kind={kind} item={item}/>
    }
    <div class="fields">
      <SubjectField dossier={dossier} kind={kind} subject={:packages}/>
      <SubjectField dossier={dossier} kind={kind} subject={:gross_weight}/>
    </div>
  </Card>
}

view LineFields(dossier: Dossier, kind: Kind, item: Item) {
  <fieldset class="entry">
    <legend>"{dossier.credit.name_of(item.id)} · {item.description}"</legend>
    <SubjectField dossier={dossier} kind={kind} subject={:description(item.id)}/>
    <div class="fields compact">
      <SubjectField dossier={dossier} kind={kind} subject={:quantity(item.id)}/>
      <SubjectField dossier={dossier} kind={kind} subject={:unit(item.id)}/>
      <SubjectField dossier={dossier} kind={kind} subject={:price(item.id)}/>
    </div>
  </fieldset>
}

view SubjectField(dossier: Dossier, kind: Kind, subject: Subject) {
  live is_stated = differences.is_stated(dossier, kind, subject)

  if need(kind, subject) == :absent { return }
  <div class="field tone-correct">
    <SubjectInput document={dossier.shipment.document(kind)} kind={kind} subject={subject}/>
    if differences.find(dossier, kind, subject) is some(difference) {
      <DifferenceView difference={difference}/>
    } else if @is_stated and not dossier.credit.says(subject).is_blank() {
      <small class="success">"✓ Same as the credit"</small>
    } else if not @is_stated and gaps.is_required(dossier, kind, subject) {
      <small class="muted">"The {kind.noun} has to show this."</small>
    }
  </div>
}

view SubjectInput(document: Document, kind: Kind, subject: Subject) {
  live label = label_on(kind, subject)

  match subject {
    :term(term) => <TextField
      label={@label}
      text={document.says(subject)}
      on.change={change(kind, it => it.terms[term] = value)}
    />
    :description(id) => <TextField
      label={@label}
      text={document.says(subject)}
      on.change={change_line(kind, id, it => it.description = value)}
    />
    :unit(id) => <TextField
      label={@label}
      text={document.says(subject)}
      on.change={change_line(kind, id, it => it.unit = value)}
    />
    :quantity(id) => <FigureField
      label={@label}
      field={:stated(kind, subject)}
      figure={document.line(id).quantity}
      on.change={change_line(kind, id, it => it.quantity = value)}
    />
    :price(id) => <FigureField
      label={@label}
      field={:stated(kind, subject)}
      figure={document.line(id).price}
      places={2}
      on.change={change_line(kind, id, it => it.price = value)}
    />
    :packages => <FigureField
      label={@label}
      field={:stated(kind, subject)}
      figure={document.packages}
      most_places={0}
      on.change={change(kind, it => it.packages = value)}
    />
    :gross_weight => <FigureField
      label={@label}
      field={:stated(kind, subject)}
      figure={document.gross_weight}
      on.change={change(kind, it => it.gross_weight = value)}
    />
  }
}

// Some documents have their own name for the beneficiary.
table label_on(kind: Kind, subject: Subject) -> Text {
  :bill_of_lading | :term(:beneficiary) => "Shipper (beneficiary)"
  :insurance      | :term(:beneficiary) => "Insured party (beneficiary)"
  _               | :gross_weight       => "Gross weight, kg"
  _               | _                   => subject.label()
}

fn change(kind: Kind, make_change: fn(edit Document)) {
  desk.change(it => make_change(edit it.shipment.document_to_edit(kind)))
}

fn change_line(kind: Kind, id: Str, make_change: fn(edit Line)) {
  desk.change(it => make_change(edit it.shipment.line_to_edit(kind, id)))
}
