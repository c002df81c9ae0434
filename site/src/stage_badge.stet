import ../../src/publication { Stage }

pub table label(stage: Stage) -> Str {
  :unreleased            => "Not released"
  :released              => "Released"
  :changed_since_release => "Changed since release"
}

pub view StageBadge(stage: Stage) {
  <span
    class="badge stage"
    class.success={stage is :released}
    class.warning={stage is :changed_since_release}
  >
    {label(stage)}
  </span>
}
