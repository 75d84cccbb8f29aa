// The part of the credit's form that lists the goods.
import icons { Icon }
import page
import ../desk
import ../rules/credit { Credit, Item }
import ./card { Card }
import ./credit_form { TermField }
import ./fields { FigureField, TextField, ToleranceFields }
import ./remove_button { RemoveButton }

pub view GoodsForm(credit: Credit) {
  <Card
    title="Goods"
    about="Field 45A. Give the quantities for the whole credit, and not just for this shipment."
  >
    if credit.goods_as_sent != "" { <p class="telex">{credit.goods_as_sent}</p> }
    for item in credit.items { <ItemFields item={item} name={credit.name_of(item.id)}/> }
    <div><button on.click={add_item()}><Icon name={icons.plus}/>"Add an item"</button></div>
    <div class="fields">
      <TermField credit={credit} term={:trade_term} example="such as FOB SHENZHEN"/>
      <ToleranceFields
        over_field={:quantity_tolerance(:over)}
        under_field={:quantity_tolerance(:under)}
        tolerance={credit.quantity_tolerance}
        hint="If both are blank, goods sold by weight or measure get 5%."
        on.change={desk.change(it => it.credit.quantity_tolerance = value)}
      />
    </div>
  </Card>
}

fn add_item() {
  id = page.uuid()
  desk.change(it => it.credit.items.push(Item { id }))
}

view ItemFields(item: Item, name: Str) {
  <fieldset class="entry">
    <legend>{name}</legend>
    <div class="removable">
      <TextField
        label="Description"
        text={item.description}
        on.change={change_item(item.id, it => it.description = value)}
      />
      <RemoveButton
        name={name}
        on.remove={desk.change(it => it.credit.items.retain(other => other.id != item.id))}
      />
    </div>
    <div class="fields compact">
      <FigureField
        field={:ordered(:quantity(item.id))}
        figure={item.quantity}
        on.change={change_item(item.id, it => it.quantity = value)}
      />
      <TextField
        label="Unit"
        text={item.unit}
        on.change={change_item(item.id, it => it.unit = value)}
      />
      <FigureField
        field={:ordered(:price(item.id))}
        figure={item.price}
        places={2}
        on.change={change_item(item.id, it => it.price = value)}
      />
    </div>
  </fieldset>
}

fn change_item(id: Str, change: fn(edit Item)) {
  desk.change(it => it.credit.change_item(id, change))
}
