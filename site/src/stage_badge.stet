import ../../src/publication { Stage }

pub table label(stage: Stage) -> Str {
  :unreleased            => "Not released"
  :released              => "Released"
  :changed_since_release => "Changed since release"
}

// For a form that changes what visitors may be looking at.
pub view OffShowWarning(stage: Stage) {
  if stage is not :unreleased {
    <p class="alert warning">
      "This tree is released, so a change may take something off show until the next release."
    </p>
  }
}

pub view StageBadge(stage: Stage) {
  <span
    class="badge stage"
    class.success={stage is :released}
    class.warning={stage is :changed_since_release}
  >
    {label(stage)}
  </span>
}
