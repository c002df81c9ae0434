import ../../src/citations { Citation }
import ../../src/family { PersonId }

// Records in the order of an argument. Each one opens the person whom it belongs to.
pub view CitationList(citations: [Citation], on.select: PersonId) {
  <ol class="citations">
    for position, citation in citations key position {
      <li>
        <button class="link" on.click={on.select(citation.person)}>{citation.statement}</button>
        <small>
          if citation.source.is_blank() { "No source given" } else { {citation.source} }
        </small>
      </li>
    }
  </ol>
}
