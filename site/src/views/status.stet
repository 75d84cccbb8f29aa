// The words and colors for a verdict, a remedy and a deadline.
import time { Date, days_between }
import ../rules/dates
import ../rules/examination { Verdict }
import ../rules/finding { Finding, Remedy }

pub table title_of(verdict: Verdict) -> Str {
  :needs_amendment              => "Needs amendment"
  :needs_correction             => "Needs correction"
  :incomplete                   => "Incomplete"
  :ready                        => "Ready to present"
  :presented_with_discrepancies => "Presented with discrepancies"
  :presented                    => "Presented"
}

pub table tone_of(verdict: Verdict) -> Literal {
  :needs_amendment              => "tone-amend"
  :needs_correction             => "tone-correct"
  :incomplete                   => "tone-enter"
  :ready                        => "tone-ready"
  :presented_with_discrepancies => "tone-amend"
  :presented                    => "tone-keep"
}

pub fn countdown(today: Date, deadline: Date) -> Text {
  left = days_between(today, deadline)
  if left == 0 { return "Today is the last day" }
  if left > 0 { "{dates.days(left)} left" } else { "Passed {dates.days(-left)} ago" }
}

pub fn presented_on(day: Date) -> Text { "Presented on {dates.show(day)}" }

// What's said beside a deadline.
pub fn timing(presented: Date?, today: Date, deadline: Date) -> Text {
  if presented is some(day) { presented_on(day) } else { countdown(today, deadline) }
}

pub view Stamp(verdict: Verdict) {
  <p class="stamp {tone_of(verdict)}" role="status">{title_of(verdict)}</p>
}

pub table heading_for(remedy: Remedy) -> Str {
  :amend   => "The buyer has to amend"
  :correct => "You can fix"
  :enter   => "Still to enter"
  :keep    => "Worded differently, presented as it is"
}

pub table tone_for(remedy: Remedy) -> Literal {
  :amend   => "tone-amend"
  :correct => "tone-correct"
  :enter   => "tone-enter"
  :keep    => "tone-keep"
}

// How many findings there are, in the color of the gravest.
pub view FindingCount(findings: List<Finding>) {
  gravest = findings.min_by(found => Int(found.remedy)) else return

  <span class="tag {tone_for(gravest.remedy)}">"{findings.size}"</span>
}
