// Tells the team whether someone is safe to show, and why.
import ../../src/standings { Standing }

pub table label(standing: Standing) -> Str {
  :dead or :born_long_ago                             => "Safe to show"
  :may_be_living or :dated_by_the_hidden or :in_doubt => "Hidden"
}

pub table reason(standing: Standing) -> Str {
  :dead                => "A death is recorded."
  :born_long_ago       => "Born over a century ago."
  :may_be_living       => "May still be living."
  :dated_by_the_hidden => "Only a hidden relative shows that they were born over a century ago."
  :in_doubt            => "Their records or a relative's are in dispute, so they may be living."
}

pub view StandingBadge(standing: Standing) {
  <span class="badge" class.success={standing.is_public} class.withheld={not standing.is_public}>
    {label(standing)}
  </span>
}
