// The fields that only one kind of document has.
import ../desk
import ../rules/dossier { Dossier }
import ../rules/shipment { Routing, Shipment }
import ../rules/terms { Kind }
import ./fields { Checkbox, CountField, DateField, MoneyField }

pub view Particulars(dossier: Dossier, kind: Kind) {
  match kind {
    :invoice => <InvoiceFields shipment={dossier.shipment}/>
    :bill_of_lading => <BillFields shipment={dossier.shipment}/>
    :insurance => <InsuranceFields shipment={dossier.shipment}/>
    :packing_list | :origin => {}
  }
}

view InvoiceFields(shipment: Shipment) {
  <div class="fields compact">
    <MoneyField
      field={:total}
      amount={shipment.total}
      hint="The amount that you're drawing"
      on.change={desk.change(it => it.shipment.total = value)}
    />
    <MoneyField
      field={:charges}
      amount={shipment.charges}
      hint="Such as freight on its own line"
      on.change={desk.change(it => it.shipment.charges = value)}
    />
    <MoneyField
      field={:deduction}
      amount={shipment.deduction}
      hint="Such as an advance payment"
      on.change={desk.change(it => it.shipment.deduction = value)}
    />
  </div>
}

view BillFields(shipment: Shipment) {
  <div class="fields">
    <div class="pair">
      <DateField
        field={:shipped_on}
        date={shipment.shipped_on}
        on.change={desk.change(it => it.shipment.shipped_on = value)}
      />
      <CountField
        field={:originals_issued}
        count={shipment.originals_issued}
        on.change={desk.change(it => it.shipment.originals_issued = value)}
      />
    </div>
    <label>
      "Route"
      <select value={shipment.routing} on.change={desk.change(it => it.shipment.routing = value)}>
        for routing in Routing.all { <option value={routing.name}>{routing.label}</option> }
      </select>
    </label>
  </div>
  <div class="options">
    <Checkbox
      label="It says “shipped on board”"
      is_checked={shipment.is_on_board}
      on.change={desk.change(it => it.shipment.is_on_board = value)}
    />
    <Checkbox
      label="It's clean, with no remark about damage"
      is_checked={shipment.is_clean}
      on.change={desk.change(it => it.shipment.is_clean = value)}
    />
  </div>
}

view InsuranceFields(shipment: Shipment) {
  <div class="fields">
    <MoneyField
      field={:insured}
      amount={shipment.insured}
      on.change={desk.change(it => it.shipment.insured = value)}
    />
    <DateField
      field={:covered_from}
      date={shipment.covered_from}
      hint="Only if the certificate gives such a date"
      on.change={desk.change(it => it.shipment.covered_from = value)}
    />
  </div>
}
