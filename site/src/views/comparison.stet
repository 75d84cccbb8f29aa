// Two wordings, one above the other, with the parts that differ marked.
import diff { ChangeKind }
import ../rules/differences { Difference, other_descriptions }
import ../rules/dossier { Dossier }

pub view DifferenceView(difference: Difference) {
  <Comparison
    source={difference.source?.title else "Credit"}
    expected={difference.expected}
    document={difference.kind.title}
    found={difference.found}
  />
}

// Each is marked where it differs from the finding's own wording.
pub view OtherDescriptions(dossier: Dossier, difference: Difference) {
  live others = other_descriptions(dossier, difference)

  if @others.is_empty() { return }
  <dl class="comparison other-wordings">
    for (kind, text) in @others key kind {
      <dt>{kind.title}</dt>
      <dd><Marked expected={difference.found} found={text} side={:added}/></dd>
    }
  </dl>
  <p class="warning">
    "The documents describe this item in different words, and mustn't contradict each other. Only you can tell whether they do."
  </p>
}

pub view Comparison(source: Str, expected: Str, document: Str, found: Str) {
  <dl class="comparison">
    <dt>{source}</dt>
    <dd class="expected"><Marked expected={expected} found={found} side={:removed}/></dd>
    <dt>{document}</dt>
    <dd class="found"><Marked expected={expected} found={found} side={:added}/></dd>
  </dl>
}

view Marked(expected: Str, found: Str, side: ChangeKind) {
  for at, segment in diff.words(expected, found) key at {
    if segment.kind == side {
      <mark>{segment.text}</mark>
    } else if segment.kind == :same {
      {segment.text}
    }
  }
}
