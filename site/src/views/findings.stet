// The findings, grouped by who has to act.
import ../desk
import ../navigation
import ../rules/choices
import ../rules/differences { Difference }
import ../rules/dossier { Dossier }
import ../rules/finding { Finding, Place, Remedy }
import ./comparison { DifferenceView, OtherDescriptions }
import ./status { heading_for, tone_for }

pub view FindingGroup(dossier: Dossier, findings: List<Finding>, remedy: Remedy) {
  live listed = findings.filter(found => found.remedy == remedy)

  if @listed.is_empty() { return }
  <section class="panel findings {tone_for(remedy)}" tabindex="-1">
    <h2>"{heading_for(remedy)} " <span class="tag">"{@listed.size}"</span></h2>
    if remedy == :enter {
      <Gaps gaps={@listed}/>
    } else {
      for found in @listed key "{found.place.title()}/{found.title}" {
        <FindingRow dossier={dossier} found={found}/>
      }
    }
  </section>
}

view FindingRow(dossier: Dossier, found: Finding) {
  <article>
    <header>
      <h3>{found.title}</h3>
      <PlaceLink place={found.place}/>
      if found.article != "" {
        <small class="muted">"UCP 600, article {found.article}"</small>
      }
    </header>
    <p>{found.detail}</p>
    if found.difference is some(difference) {
      <DifferenceView difference={difference}/>
      <OtherDescriptions dossier={dossier} difference={difference}/>
      <Choices dossier={dossier} difference={difference}/>
    }
  </article>
}

view Choices(dossier: Dossier, difference: Difference) {
  live offered = choices.offered(dossier, difference)

  if @offered.size < 2 { return }

  chosen = choices.chosen(dossier, difference)

  <div class="segmented" role="group" aria-label="What to do">
    for choice in @offered {
      <button
        class="small"
        disabled={dossier.is_presented()}
        aria-pressed={chosen == choice}
        on.click={desk.change(it => choices.decide(edit it, difference, choice))}
      >
        {choice.label}
      </button>
    }
  </div>
}

view Gaps(gaps: List<Finding>) {
  for at, gap in gaps key at {
    if gaps.find_where(other => other.place == gap.place) != at { continue }
    <article>
      <header><PlaceLink place={gap.place}/></header>
      <p>{gaps.filter(other => other.place == gap.place).map(other => other.title).join(" · ")}</p>
    </article>
  }
}

view PlaceLink(place: Place) {
  <button class="link" aria-label="Go to {place.title()}" on.click={navigation.go_to(place)}>
    {place.title()}
  </button>
}
