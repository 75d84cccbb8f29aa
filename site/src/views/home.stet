// The first screen: an introduction, or the list of credits once there are some.
import icons { Icon }
import ../desk
import ../rules/dossier { Dossier }
import ../rules/sample
import ./comparison { Comparison }
import ./credit_list { CreditList }
import ./files { OpenFileButton }
import ./status { Stamp }
import ./swift_dialog { SwiftButton }

pub view Home() {
  if desk.dossiers.is_empty() {
    <Welcome/>
  } else {
    <header class="heading">
      <h1>"Your credits"</h1>
      <div class="row"><StartButtons/></div>
    </header>
    <div class="panel"><CreditList/></div>
  }
}

view StartButtons() {
  <button class="primary" on.click={desk.add(Dossier {}, :credit)}>
    <Icon name={icons.plus}/>"Enter a credit"
  </button>
  <SwiftButton/>
  <button on.click={desk.add(sample.flawed(desk.today), :check)}>"Try a sample"</button>
  <OpenFileButton/>
}

view Welcome() {
  <div class="welcome">
    <div class="stack">
      <h1>"Find the discrepancy before the bank does."</h1>
      <p>
        "A letter of credit pays only for exactly the right papers. Enter its terms and what your "
        "documents say, and see what you can fix today and what the buyer has to amend."
      </p>
      <div class="row"><StartButtons/></div>
    </div>
    <figure class="panel stack tone-correct">
      <h2>"One missing zero"</h2>
      <Comparison
        source="Credit"
        expected="LED PANEL LIGHT 40W 4000K"
        document="Invoice"
        found="LED PANEL LIGHT 40W 400K"
      />
      <p class="muted">"That's enough for a bank to hold back USD 81,570.00."</p>
      <Stamp verdict={:needs_correction}/>
    </figure>
  </div>
  <dl class="promises">
    <div>
      <dt><Icon name={icons.calendar_clock}/>"The real deadline"</dt>
      <dd>"It's the earlier of the credit's expiry and the period allowed after shipment."</dd>
    </div>
    <div>
      <dt><Icon name={icons.container}/>"Every shipment counts"</dt>
      <dd>"Partial shipments are added together against the quantity and the amount."</dd>
    </div>
    <div>
      <dt><Icon name={icons.scan_text}/>"No difference is hidden"</dt>
      <dd>"Even a missing space is shown, though it may look harmless."</dd>
    </div>
  </dl>
}
