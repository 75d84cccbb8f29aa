// Two wordings, one above the other, with the parts that differ marked.
import diff { ChangeKind }
import ../rules/differences { Difference }

pub view DifferenceView(difference: Difference) {
  <Comparison
    source={difference.source?.title else "Credit"}
    expected={difference.expected}
    document={difference.kind.title}
    found={difference.found}
  />
}

pub view Comparison(source: Str, expected: Str, document: Str, found: Str) {
  <dl class="comparison">
    <dt>{source}</dt>
    <dd class="expected"><Marked expected={expected} found={found} side={:removed}/></dd>
    <dt>{document}</dt>
    <dd class="found"><Marked expected={expected} found={found} side={:added}/></dd>
  </dl>
}

view Marked(expected: Str, found: Str, side: ChangeKind) {
  for at, segment in diff.words(expected, found) key at {
    if segment.kind == side {
      <mark>{segment.text}</mark>
    } else if segment.kind == :same {
      {segment.text}
    }
  }
}
