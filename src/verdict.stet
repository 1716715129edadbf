// How a failure's cause and depth are decided.
import ./guarantee { Cause, Hours }
import ./tread { Depth }

// What the shop reported, what the supplier says instead, and what was decided.
pub data Findings {
  reported: Cause,
  reported_mm: Depth?,
  disputed: Cause?,
  disputed_hours: Hours?,
  disputed_mm: Depth?,
  decided: Cause?,
  decided_mm: Depth?,
}

// A supplier agrees or disputes, and an arbiter rules. The mine has no move but its report.
pub type Move = agree | dispute(Cause, Hours?, Depth?) | rule(Cause, Depth?)

pub fn Move.depth(self) -> Depth? {
  match self {
    :agree => none
    :dispute(_, _, depth) | :rule(_, depth) => depth
  }
}

pub type Refusal = already_decided | already_disputed | same_cause | no_reported_depth

// `hours` are the tire's, as they're now on record.
pub fn Findings.after(self, move: Move, hours: Hours) -> Findings {
  // A decided cause or depth never changes, and any other can always be agreed or ruled on. But
  // nobody can give a depth where the report had none.
  claim if @decided is not none { fails }
  claim if @decided is none and move is :agree { succeeds }
  claim if @decided is none and move is :rule(_, depth) {
    succeeds == (depth is none or @reported_mm is not none)
  }

  // A supplier may dispute a report once, if it differs over anything that the credit rests on.
  claim if @decided is none and move is :dispute(cause, figure, depth) {
    succeeds
      == (@disputed is none
        and (depth is none or @reported_mm is not none)
        and (cause, figure else hours, depth else @reported_mm) != (@reported, hours, @reported_mm))
  }

  claim if succeeds and move is :agree {
    result == Findings { ..self, decided: @reported, decided_mm: @reported_mm }
  }

  claim if succeeds and move is :dispute(cause, figure, depth) {
    result == Findings { ..self, disputed: cause, disputed_hours: figure, disputed_mm: depth }
  }

  claim if succeeds and move is :rule(cause, depth) {
    result == Findings { ..self, decided: cause, decided_mm: depth else @reported_mm }
  }

  // Only an arbiter can decide on a cause or a depth that the mine didn't report.
  claim if succeeds and result.decided is some(cause) and cause != @reported { move is :rule(_, _) }
  claim if succeeds and result.decided is not none and result.decided_mm != @reported_mm {
    move is :rule(_, _)
  }

  if @decided is not none { fail Refusal.already_decided }
  if move.depth() is not none and @reported_mm is none { fail Refusal.no_reported_depth }
  match move {
    :agree => Findings { ..self, decided: @reported, decided_mm: @reported_mm }
    :rule(cause, depth) => Findings { ..self, decided: cause, decided_mm: depth else @reported_mm }
    :dispute(cause, figure, depth) => {
      if @disputed is not none { fail Refusal.already_disputed }
      has_other_hours = figure is not none and figure != hours
      has_other_depth = depth is not none and depth != @reported_mm
      if cause == @reported and not has_other_hours and not has_other_depth {
        fail Refusal.same_cause
      }

      Findings { ..self, disputed: cause, disputed_hours: figure, disputed_mm: depth }
    }
  }
}
