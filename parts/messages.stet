// Words for the package's answers, to show to a person or to log.
part of probation

Cause is Shown {
  fn text(self) -> Text {
    match self {
      :expired => "it wasn't confirmed in time"
      :unhealthy(check) => "the check {check} failed"
      :restarted => "the program restarted"
      :rejected => "it was rejected"
      :canceled => "it was canceled"
      :built_on(base) => "it was built on trial {base}"
    }
  }
}

Verdict is Shown {
  fn text(self) -> Text {
    match self {
      :promoted => "promoted"
      :reverted(cause) => "reverted because {cause}"
    }
  }
}

Event is Shown {
  fn text(self) -> Text { "trial {@trial} was {@verdict}" }
}

Status is Shown {
  fn text(self) -> Text {
    match self {
      :awaiting(names) => "waiting for {names.join(", ")}"
      :confirmed => "confirmed, and waiting for an earlier trial"
      :promoted => Verdict.promoted.text()
      :reverted(cause) => Verdict.reverted(cause).text()
      :unknown => "unknown"
    }
  }
}

Refusal is Shown {
  fn text(self) -> Text {
    match self {
      :no_changes => "it changes nothing"
      :no_confirmations => "it names no confirmations"
      :no_time => "it allows no time"
      :impossible_terms(check) => "the terms for {check} can't be met"
      :not_comparable(field) => "the value of {field} doesn't equal itself"
      :missing_base(base) => "it builds on trial {base}, which was reverted or is unknown"
      :failed_before(trial) => "it repeats what failed in trial {trial}"
    }
  }
}

Receipt is Shown {
  fn text(self) -> Text {
    match self {
      :accepted => "accepted"
      :too_late(cause) => "too late: the trial was {Verdict.reverted(cause)}"
      :not_asked => "the trial has no confirmation of that name"
      :needs_reports => "only health reports can give that confirmation"
      :unknown_trial => "there's no such trial"
    }
  }
}

TimeReceipt is Shown {
  fn text(self) -> Text {
    match self {
      :accepted => Receipt.accepted.text()
      :too_late(cause) => Receipt.too_late(cause).text()
      :no_deadline => "the trial has no deadline"
      :no_time => Refusal.no_time.text()
      :unknown_trial => Receipt.unknown_trial.text()
    }
  }
}
