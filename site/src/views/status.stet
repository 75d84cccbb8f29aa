// The words and colors for a verdict and a deadline.
import time { Date, days_between }
import ../rules/dates
import ../rules/examination { Verdict }

pub table title_of(verdict: Verdict) -> Str {
  :needs_amendment  => "Needs amendment"
  :needs_correction => "Needs correction"
  :incomplete       => "Incomplete"
  :ready            => "Ready to present"
}

pub table tone_of(verdict: Verdict) -> Literal {
  :needs_amendment  => "tone-amend"
  :needs_correction => "tone-correct"
  :incomplete       => "tone-enter"
  :ready            => "tone-ready"
}

pub fn countdown(today: Date, deadline: Date) -> Text {
  left = days_between(today, deadline)
  if left == 0 { return "Today is the last day" }
  if left > 0 { "{dates.days(left)} left" } else { "Passed {dates.days(-left)} ago" }
}

pub view Stamp(verdict: Verdict) {
  <p class="stamp {tone_of(verdict)}" role="status">{title_of(verdict)}</p>
}
