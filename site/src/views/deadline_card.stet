// The deadline, with the two limits that it's the earlier of drawn on one scale. Unlike the list of
// credits, which goes by `ListedDay`, this never gives the expiry for want of a deadline.
import time { Date, days_between }
import ../desk
import ../rules/dates
import ../rules/dossier { Dossier }
import ./card { Card }
import ./fields { DateField }
import ./presented_mark { UnmarkButton }
import ./status { timing }

const friday = 5

pub view DeadlineCard(dossier: Dossier) {
  <Card title="Present by">
    if dossier.deadline() is some(deadline) {
      <p class="deadline {urgency(dossier, deadline)}">
        <strong>{dates.show(deadline)}</strong>
        <span class="tag">{timing(dossier.shipment.presented_on, desk.today, deadline)}</span>
      </p>
      <Limits dossier={dossier} deadline={deadline}/>
      if deadline.weekday() > friday and not dossier.is_presented() {
        <p class="warning">"That's a weekend, so aim for the Friday before."</p>
      }
    } else {
      <p class="muted">
        "This needs the expiry date, the days to present and the date of shipment."
      </p>
    }
    if dossier.is_presented() {
      <div><UnmarkButton/></div>
    } else {
      <DateField
        field={:planned_day}
        date={dossier.shipment.planned_day}
        hint="Checked as if presented on {dates.show(dossier.presentation_day(desk.today))}."
        on.change={desk.change(it => it.shipment.planned_day = value)}
      />
    }
  </Card>
}

fn urgency(dossier: Dossier, deadline: Date) -> Literal {
  if dossier.is_presented() { return "tone-keep" }
  days_left = days_between(desk.today, deadline)
  if days_left < 0 { "tone-amend" } else if days_left <= 3 { "tone-correct" } else { "tone-ready" }
}

// The line is drawn at today, or at the day that the papers were presented.
data Scale { first: Date, last: Date, line: Date }

fn Scale.percent(self, day: Date) -> Int {
  days_between(@first, day) * 100 / max(days_between(@first, @last), 1)
}

view Limits(dossier: Dossier, deadline: Date) {
  shipped_on = dossier.shipment.shipped_on else return
  expiry = dossier.credit.expiry else return
  period = dossier.credit.period else return
  period_end = shipped_on.plus_days(period) else return
  line = dossier.shipment.presented_on else desk.today
  days = [shipped_on, expiry, period_end, line].sorted()
  scale = Scale { first: days[0], last: days[3], line }

  <Limit
    name="{dates.days(period)} after shipment"
    from={shipped_on}
    to={period_end}
    scale={scale}
    deadline={deadline}
  />
  <Limit name="Credit expires" from={scale.first} to={expiry} scale={scale} deadline={deadline}/>
  <p class="key">
    "Shipped {dates.show(shipped_on)}"
    <span class="key-line">
      if dossier.is_presented() { "Day presented" } else { "Today" }
    </span>
  </p>
}

view Limit(name: Str, from: Date, to: Date, scale: Scale, deadline: Date) {
  <div class="gauge time-limit" class.is-binding={to == deadline}>
    <p><span>{name}</span><b>{dates.show(to)}</b></p>
    <div class="track" aria-hidden="true">
      <i
        class="bar"
        style.left="{scale.percent(from)}%"
        style.right="{100 - scale.percent(to)}%"
      ></i>
      <i class="line" style.left="{scale.percent(scale.line)}%"></i>
    </div>
  </div>
}
