// Turns every difference into a finding, with advice on it.
import ../choices
import ../differences { Difference }
import ../discrepancy { Discrepancy }
import ../dossier { Dossier }
import ../finding {
  Change, Finding, Remedy, are_settled, are_settled_but_for, asks_for, awaits_entry, reports,
}
import ../options { Obstacle, Options }
import ../ports
import ../specs/decisions { all_are_kept, are_differences_kept }
import ../specs/declarations {
  are_wordings_declared, gives_any_wording, gives_wording, is_kept_or_declared,
}
import ../specs/entries { shows_every_difference }
import ../specs/harbors { ports_agree }
import ../specs/remedies { difference_calls_for, rewordings_are_listed, wording_calls_for }
import ../terms { Subject, listing_order }
import ../wording { Likeness }

pub fn check(dossier: Dossier) -> List<Finding> {
  claim shows_every_difference(dossier, result)
  claim are_settled(result) == (ports_agree(dossier) and are_differences_kept(dossier))
  claim every change: Change {
    asks_for(result, change) == wording_calls_for(dossier, change)
  }

  claim not awaits_entry(result)
  claim every one: Discrepancy {
    if reports(result, one) { gives_any_wording(dossier, one) }
  }

  claim every listed: List<Discrepancy> {
    if are_settled_but_for(result, listed) {
      ports_agree(dossier) and are_wordings_declared(dossier, listed)
    }
  }

  all = differences.find_all(dossier)
  findings = report_all(dossier, ports.conflicts(dossier), all)
  proof all_are_kept(dossier, all)
  prove every change: Change {
    asks_for(findings, change) == wording_calls_for(dossier, change)
  } by {
    rewordings_are_listed(dossier, all, change)
  }

  findings
}

fn report_all(dossier: Dossier, conflicts: [Difference], all: [Difference]) -> List<Finding> {
  proved require every one in conflicts { one.source is not none }
  claim every one in all {
    any found in result { found.difference == one }
  }

  claim are_settled(result)
    == (conflicts.is_empty() and every one in all { choices.chosen(dossier, one) == :keep })
  claim every change: Change {
    asks_for(result, change) == any one in all { difference_calls_for(dossier, one, change) }
  }

  claim not awaits_entry(result)
  claim every one: Discrepancy {
    if reports(result, one) {
      any difference in all { gives_wording(dossier, difference, one) }
    }
  }

  claim every listed: List<Discrepancy> {
    if are_settled_but_for(result, listed) {
      conflicts.is_empty() and every one in all { is_kept_or_declared(dossier, one, listed) }
    }
  }

  // While the credit's port is blank, a conflict is among the differences too.
  others = all.filter(difference => not conflicts.has(difference))
  findings = conflicts.map(conflict => report_conflict(conflict))
    + others.map(difference => report(dossier, difference))
  prove conflicts.is_empty() or findings[0].is_open()
  prove every one in others { findings.has(report(dossier, one)) }
  prove every one in conflicts {
    every change: Change { not difference_calls_for(dossier, one, change) }
  }

  findings
}

// The clerk has no choice to make about this.
fn report_conflict(conflict: Difference) -> Finding {
  claim result.difference == conflict and result.remedy == :correct

  Finding {
    place: :document(conflict.kind),
    title: "{conflict.subject.label()} conflicts with the bill of lading",
    detail: "Both have to name the same port, whatever the credit says. Correct whichever of the "
      + "two is wrong.",
    article: "14(d)",
    difference: conflict,
  }
}

fn report(dossier: Dossier, difference: Difference) -> Finding {
  claim result.difference == difference
  claim result.remedy == match choices.chosen(dossier, difference) {
    :correct => Remedy.correct
    :amend => Remedy.amend
    :keep => Remedy.keep
  }

  claim every change: Change {
    (result.change == change) == difference_calls_for(dossier, difference, change)
  }

  claim if result.discrepancy is some(one) { gives_wording(dossier, difference, one) }

  options = choices.options_for(dossier, difference)
  finding = Finding {
    place: :document(difference.kind),
    title: "{dossier.credit.label_of(difference.subject)} differs",
    detail: advice(difference, options)
      + note_on_amending(difference.subject, options.obstacle_to_amending),
    article: article(difference),
    difference,
  }

  match options.pick(dossier, difference) {
    :correct => finding
    :keep => Finding { ..finding, remedy: :keep }
    :amend => finding.needing(
      :wording(difference.subject, text_to_ask_for(dossier, difference)),
      as_discrepancy(dossier, difference),
    )
  }
}

// It names every document that has the very same wording.
fn as_discrepancy(dossier: Dossier, difference: Difference) -> Discrepancy {
  subject = difference.subject
  goods = if subject.item_id() is some(id) { dossier.credit.says(:description(id)) } else { "" }
  documents = listing_order.filter(
    kind => differences.find(dossier, kind, subject)?.found == difference.found
  )
  :wording(subject, goods, difference.expected, difference.found, documents)
}

fn text_to_ask_for(dossier: Dossier, difference: Difference) -> Text {
  subject = difference.subject
  if subject.is_port() { ports.wording_to_ask_for(dossier, subject) } else { difference.found }
}

fn advice(difference: Difference, options: Options) -> Text {
  if options.obstacle_to_amending == :port_conflict {
    return "This isn't what the credit says, and it conflicts with the bill of lading too."
  }

  likeness = options.likeness
  if likeness.is_close() { return describe(likeness) }
  if ports.names_a_range(difference) {
    return "The credit names a range of ports. Present this as it is if it's one of them."
  }

  if ports.is_unlike_the_credits(difference, likeness) {
    return "This isn't what the credit says. Presenting it unchanged is right only if this is the "
      + "credit's port or lies within its range."
  }

  if difference.subject is :description(_) and difference.kind != :invoice {
    return "This document may use general terms, as long as they don't conflict with the credit."
  }

  if difference.source is some(other) {
    return "The {other.noun} says otherwise. Correct whichever of the two is wrong."
  }

  describe(likeness)
}

// Says why a price, a unit or the currency can't be amended, or what to beware of if it can.
fn note_on_amending(subject: Subject, obstacle: Obstacle?) -> Text {
  match obstacle {
    some(:wrong_measure(measure)) => {
      name = measure.label().lower_ascii()
      " Amending it isn't offered while the invoice's {name} is still to correct, since the "
        + "new price would be in the credit's {name}."
    }
    some(:earlier_shipments) =>
      " Amending it isn't offered, since the earlier shipments are counted in the credit's "
        + "{subject.label().lower_ascii()}."
    none if subject is :unit(_) | :term(:currency) =>
      " If the credit is amended, no figure is converted."
    else => ""
  }
}

const spacing_warning = "A number is spaced differently. Present this only if it's the same number."

table describe(likeness: Likeness) -> Str {
  :cosmetic  => "Only capitals, spacing or punctuation differ. Banks seldom object, but may."
  :respelled => "This looks like an abbreviation or another spelling of the same words."
  :respaced  => spacing_warning
  :regrouped => spacing_warning
  :dashed    => "A mark differs that may make a minus or a range, or may be just a separator. Present this only if it's the same number."
  :longer    => "Words are added. That's acceptable only if they don't change the meaning."
  :shorter   => "Some of the credit's words are left out."
  :different => "This isn't what the credit says."
}

fn article(difference: Difference) -> Text {
  if difference.subject is :description(_) {
    return if difference.kind == :invoice { "18(c)" } else { "14(e)" }
  }

  is_route = difference.kind == :bill_of_lading and difference.subject.is_port()
  if is_route { "20(a)" } else { "14(d)" }
}
