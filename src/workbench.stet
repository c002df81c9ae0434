// What the team sees of a tree.
import server/backend { Now, User }
import ./access
import ./births
import ./calendar
import ./chart { Chart }
import ./citations { Dispute }
import ./contradictions
import ./family { PersonId }
import ./publication { Stage }
import ./standings { Standing }
import ./state { State }
import ./tree { Heading }

pub data Workbench {
  id: Text,
  heading: Heading,
  stage: Stage,
  chart: Chart,
  standings: Map<PersonId, Standing>,
  disputes: List<Dispute>,
}

export query open(user: User, db: State, now: Now, id: Text) -> Workbench {
  claim if succeeds and access.working_tree(db, user, id) returns saved {
    result.disputes.is_empty() == births.can_be_true(saved.kin, calendar.year_of(now))
      and every it in result.disputes {
        births.contradict(saved.kin, it.citations.map(cited => cited.record), calendar.year_of(now))
      }
  }

  (saved, this_year) = (access.working_tree(db, user, id), calendar.year_of(now))
  review = contradictions.review(saved.kin, this_year)
  Workbench {
    id,
    heading: saved.heading,
    stage: publication.stage_of(db, id),
    chart: chart.of(saved.kin, review, this_year),
    standings: standings.of(saved.kin, review, this_year),
    disputes: review.contradictions.map(found => citations.dispute(saved.kin, found)),
  }
}
