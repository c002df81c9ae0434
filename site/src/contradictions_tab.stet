// The records of a tree that can't all be true.
import icons { Icon }
import ../../src/citations { Dispute }
import ../../src/family { PersonId }
import ./citation_list { CitationList }

pub view ContradictionsTab(disputes: [Dispute], on.select: PersonId) {
  if disputes.is_empty() {
    <div class="empty">
      <Icon name={icons.badge_check}/>
      <h2>"The records agree"</h2>
      <p>"Everyone has a birth year that fits all of them."</p>
    </div>
  } else {
    <div class="stack">
      for position, dispute in disputes key position {
        <article class="card stack dispute">
          <h2>{dispute.conclusion}</h2>
          <p class="muted">
            "At least one of these {dispute.citations.size} records is wrong. Choose one to correct it."
          </p>
          <CitationList citations={dispute.citations} on.select={on.select(value)}/>
        </article>
      }
    </div>
  }
}
