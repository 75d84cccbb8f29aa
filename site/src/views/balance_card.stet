// How much of the credit all the shipments use together.
import ../rules/dossier { Dossier }
import ../rules/figures { Number, show }
import ../rules/tally { Tally }
import ../rules/totals { amount_tally, quantity_tally }
import ./card { Card }

pub view BalanceCard(dossier: Dossier) {
  <Card title="All shipments together">
    if amount_tally(dossier) is some(tally) {
      <Gauge name="Amount" unit={dossier.credit.term(:currency)} places={2} tally={tally}/>
    } else if dossier.credit.amount is none {
      <p class="muted">"This needs the credit's amount."</p>
    } else {
      <p class="muted">"The amount's tolerance can't be read."</p>
    }
    for item in dossier.credit.items {
      tally = quantity_tally(dossier, item) else continue
      <Gauge name={item.description} unit={item.unit} places={0} tally={tally}/>
    }
    <p class="key">
      <span class="key-earlier">"Earlier"</span>
      <span class="key-current">"This shipment"</span>
      <span class="key-line">"Limit"</span>
    </p>
  </Card>
}

view Gauge(name: Str, unit: Str, places: Size, tally: Tally) {
  live is_over = tally.standing() == :over
  live gap = show((tally.most() - tally.total()).abs(), places: places)

  <div class="gauge balance" class.is-over={@is_over}>
    <p><span>{name}</span><b>"{@gap} {unit} {if @is_over { "over" } else { "left" }}"</b></p>
    <div class="track" aria-hidden="true">
      <i class="bar" style.width="{percent(tally, tally.earlier)}%"></i>
      <i
        class="bar current"
        style.left="{percent(tally, tally.earlier)}%"
        style.width="{percent(tally, tally.current)}%"
      ></i>
      <i class="line" style.left="{percent(tally, tally.most())}%"></i>
    </div>
    <small class="muted">
      "{show(tally.earlier, places: places)} + {show(tally.current, places: places)} of {show(tally.most(), places: places)}"
      if tally.tolerance.plus > 0 { " (with +{tally.tolerance.plus}%)" }
    </small>
  </div>
}

// The track is as long as the limit, or as the total once that's over it.
fn percent(tally: Tally, part: Number) -> F64 {
  whole = max(tally.most(), tally.total())
  if whole == 0 { 0.0 } else { (F64(part) / F64(whole) * 1000.0).round() / 10.0 }
}
