// The form for the shipments that have already been drawn under the credit.
import icons { Icon }
import page
import ../desk
import ../rules/credit { Credit }
import ../rules/dossier { Dossier, Drawing }
import ./card { Card }
import ./fields { DateField, FigureField, MoneyField, TextField }
import ./remove_button { RemoveButton }

pub view EarlierForm(dossier: Dossier) {
  <Card
    title="Earlier shipments"
    about="These count together with this shipment. Enter 0 for an item that wasn't in one."
  >
    if dossier.earlier.is_empty() {
      <p class="empty">"There are none, so this is the first shipment under the credit."</p>
    }
    for at, drawing in dossier.earlier {
      <DrawingFields credit={dossier.credit} drawing={drawing} name="shipment {at + 1}"/>
    }
    <div>
      <button on.click={add_drawing()}><Icon name={icons.plus}/>"Add an earlier shipment"</button>
    </div>
  </Card>
}

view DrawingFields(credit: Credit, drawing: Drawing, name: Str) {
  <fieldset class="entry">
    <legend>{name}</legend>
    <div class="removable">
      <div class="fields compact">
        <TextField
          label="Invoice number"
          text={drawing.reference}
          on.change={change(drawing.id, it => it.reference = value)}
        />
        <DateField
          field={:shipped_earlier_on(drawing.id)}
          date={drawing.shipped_on}
          on.change={change(drawing.id, it => it.shipped_on = value)}
        />
        <MoneyField
          field={:drawn(drawing.id)}
          amount={drawing.amount}
          on.change={change(drawing.id, it => it.amount = value)}
        />
      </div>
      <RemoveButton
        name={name}
        on.remove={desk.change(it => it.earlier.retain(other => other.id != drawing.id))}
      />
    </div>
    <div class="fields">
      for item in credit.items {
        <FigureField
          label={credit.label_of(:quantity(item.id))}
          field={:shipped(drawing.id, item.id)}
          figure={drawing.quantity(item.id)}
          hint={item.description}
          on.change={change(drawing.id, it => it.quantities[item.id] = value)}
        />
      }
    </div>
  </fieldset>
}

fn add_drawing() {
  id = page.uuid()
  desk.change(it => it.earlier.push(Drawing { id }))
}

fn change(id: Str, make_change: fn(edit Drawing)) {
  desk.change(it => {
    for edit drawing in it.earlier {
      if drawing.id == id { make_change(edit drawing) }
    }
  })
}
