// How a failure's cause and depth are decided.
import ./guarantee { Cause, Hours }
import ./tread { Depth }

// What the shop reported, what the supplier says instead, and what was decided.
pub data FailureState {
  reported: Cause,
  reported_mm: Depth?,
  disputed: Cause?,
  disputed_hours: Hours?,
  disputed_mm: Depth?,
  decided: Cause?,
  decided_mm: Depth?,
}

// A supplier agrees or disputes, and an arbiter rules. The mine has no say but its report.
pub type Answer = agree | dispute(Cause, Hours?, Depth?) | rule(Cause, Depth?)

pub fn Answer.depth(self) -> Depth? {
  match self {
    :agree => none
    :dispute(_, _, depth) | :rule(_, depth) => depth
  }
}

// `nothing_differs` is for a dispute that has the record's own cause, hours and depth.
pub type Refusal = already_decided | already_disputed | nothing_differs | no_reported_depth

// `hours` are the tire's, as they're now on record.
pub fn FailureState.after(self, answer: Answer, hours: Hours) -> FailureState {
  // A decided cause or depth never changes, and any other can always be agreed or ruled on. But
  // nobody can give a depth where the report had none.
  claim if @decided is not none { fails }
  claim if @decided is none and answer is :agree { succeeds }
  claim if @decided is none and answer is :rule(_, depth) {
    succeeds == (depth is none or @reported_mm is not none)
  }

  // A supplier may dispute a report once, if it differs over anything that the credit rests on.
  claim if @decided is none and answer is :dispute(cause, figure, depth) {
    succeeds
      == (@disputed is none
        and (depth is none or @reported_mm is not none)
        and (cause, figure else hours, depth else @reported_mm) != (@reported, hours, @reported_mm))
  }

  claim if succeeds and answer is :agree {
    result == FailureState { ..self, decided: @reported, decided_mm: @reported_mm }
  }

  claim if succeeds and answer is :dispute(cause, figure, depth) {
    result == FailureState { ..self, disputed: cause, disputed_hours: figure, disputed_mm: depth }
  }

  claim if succeeds and answer is :rule(cause, depth) {
    result == FailureState { ..self, decided: cause, decided_mm: depth else @reported_mm }
  }

  // Only an arbiter can decide on a cause or a depth that the mine didn't report.
  claim if succeeds and result.decided is some(cause) and cause != @reported {
    answer is :rule(_, _)
  }

  claim if succeeds and result.decided is not none and result.decided_mm != @reported_mm {
    answer is :rule(_, _)
  }

  if @decided is not none { fail Refusal.already_decided }
  if answer.depth() is not none and @reported_mm is none { fail Refusal.no_reported_depth }
  match answer {
    :agree => FailureState { ..self, decided: @reported, decided_mm: @reported_mm }
    :rule(cause, depth) => FailureState {
      ..self,
      decided: cause,
      decided_mm: depth else @reported_mm,
    }
    :dispute(cause, figure, depth) => {
      if @disputed is not none { fail Refusal.already_disputed }
      has_other_hours = figure is not none and figure != hours
      has_other_depth = depth is not none and depth != @reported_mm
      if cause == @reported and not has_other_hours and not has_other_depth {
        fail Refusal.nothing_differs
      }

      FailureState { ..self, disputed: cause, disputed_hours: figure, disputed_mm: depth }
    }
  }
}
