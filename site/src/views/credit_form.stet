// The form for the credit's terms. The hints give each term's field in a SWIFT MT700.
import ../desk
import ../rules/credit { Credit }
import ../rules/terms { Term }
import ./card { Card }
import ./fields { Checkbox, CountField, DateField, MoneyField, TextField, ToleranceFields }
import ./goods_form { GoodsForm }
import ./requirements_form { RequirementsForm }

pub view CreditForm(credit: Credit) {
  <Parties credit={credit}/>
  <Voyage credit={credit}/>
  <GoodsForm credit={credit}/>
  <RequirementsForm credit={credit}/>
}

view Parties(credit: Credit) {
  <Card
    title="Parties and amount"
    about="Copy the credit letter for letter, including its own mistakes."
  >
    <div class="fields">
      <TermField credit={credit} term={:credit_number}/>
      <TextField
        label="Issuing bank"
        text={credit.issuing_bank}
        hint="The message's sender"
        on.change={desk.change(it => it.credit.issuing_bank = value)}
      />
      <TermField credit={credit} term={:applicant} example="the buyer"/>
      <TermField credit={credit} term={:beneficiary} example="your company"/>
      <div class="pair">
        <TermField credit={credit} term={:currency}/>
        <MoneyField
          field={:amount}
          amount={credit.amount}
          on.change={desk.change(it => it.credit.amount = value)}
        />
      </div>
      <ToleranceFields
        over_field={:amount_tolerance(:over)}
        under_field={:amount_tolerance(:under)}
        tolerance={credit.amount_tolerance}
        hint="Field 39A. “About” means 10 and 10."
        on.change={desk.change(it => it.credit.amount_tolerance = value)}
      />
    </div>
  </Card>
}

view Voyage(credit: Credit) {
  <Card title="Dates and voyage">
    <div class="fields">
      <DateField
        field={:issued_on}
        date={credit.issued_on}
        hint="Field 31C"
        on.change={desk.change(it => it.credit.issued_on = value)}
      />
      <DateField
        field={:expiry}
        date={credit.expiry}
        hint="Field 31D. If it expires abroad, allow for the courier."
        on.change={desk.change(it => it.credit.expiry = value)}
      />
      <DateField
        field={:latest_shipment}
        date={credit.latest_shipment}
        hint="Field 44C"
        on.change={desk.change(it => it.credit.latest_shipment = value)}
      />
      <CountField
        field={:period}
        count={credit.period}
        hint="Field 48, counted from shipment. It's 21 if not stated."
        on.change={desk.change(it => it.credit.period = value)}
      />
      <TermField credit={credit} term={:loading_port}/>
      <TermField credit={credit} term={:discharge_port}/>
    </div>
    <div class="options">
      <Checkbox
        label="Partial shipments allowed"
        is_checked={credit.allows_partial}
        on.change={desk.change(it => it.credit.allows_partial = value)}
      />
      <Checkbox
        label="Transshipment allowed"
        is_checked={credit.allows_transshipment}
        on.change={desk.change(it => it.credit.allows_transshipment = value)}
      />
      <Checkbox
        label="Claused bill of lading allowed"
        is_checked={credit.allows_claused_bill}
        on.change={desk.change(it => it.credit.allows_claused_bill = value)}
      />
    </div>
  </Card>
}

pub view TermField(credit: Credit, term: Term, example: Str = "") {
  <TextField
    label={term.label}
    text={credit.term(term)}
    hint={if example == "" { "Field {term.field}" } else { "Field {term.field}, {example}" }}
    on.change={desk.change(it => it.credit.terms[term] = value)}
  />
}
