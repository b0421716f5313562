// A cause, with the step of a refutation that shows it. solver.stet checks both.
import ./cause { Cause }
import ./pin_blame
import ./puzzle { Puzzle }
import ./refutation { Reason, Step }

pub data Argument {
  cause: Cause,
  last_step: Step,
  pinned: List<Size>,  // the lessons whose pins it rests on, unless the cause names them
}

// Takes a cause that was found without a search, which needs no other step.
pub fn Argument.from_cause(puzzle: Puzzle, cause: Cause) -> Argument {
  last_step = Step { reason: reason_for(cause) }
  Argument { cause, last_step, pinned: pin_blame.for_cause(puzzle, cause) }
}

fn reason_for(cause: Cause) -> Reason {
  match cause {
    :no_room(lesson)
      | :bad_pinned_room(lesson, _)
      | :bad_pinned_start(lesson, _)
      | :rooms_away(lesson) => :nowhere(lesson)
    :no_time(lessons) => :nowhere(lessons[0])
    :double_booked(first, second) => :double_booked(first, second)
    :too_few_turns(turns) => :too_few_turns(turns)
    :too_few_together(together) => :too_few_together(together)
    :pinned_apart(lessons) => :pinned_apart(lessons)
    :people_overloaded(_, crowd)
      | :rivals_overloaded(crowd)
      | :rooms_overloaded(crowd)
      | :rooms_too_seldom_in(crowd) => :crowded(crowd)
    :exhausted(_) => panic("only the exhaustive search has the steps for this cause")
  }
}
