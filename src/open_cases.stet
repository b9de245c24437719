// The cases that a step weighs, before they're put into words.
import ./marks { Marks }
import ./prospects { Case }
import ./puzzle { Habits }
import ./seating { Chair, Cousin, table_size }
import ./story { Story }

// Whether this is what happened, and all that's worked out from it is true.
spec fn is_borne_out(case: Case, story: Story) -> Bool {
  story.seating[case.chair] == case.cousin
    and case.seats().admits(story.seating)
    and case.prospects().aims[case.habit.target(story.seating, case.chair)]
    and case.prospects().passes[story.exit(case.chair)]
    and case.prospects().seats.admits(story.seating)
}

pub proof fn a_true_case_is_borne_out(case: Case, habits: Habits, story: Story) {
  require story.follows(habits), case.marks.admit(story), case.habit == habits[case.cousin]
  claim if story.seating[case.chair] == case.cousin { is_borne_out(case, story) }
}

pub fn each_sitter(chair: Chair, habits: Habits, marks: Marks) -> List<Case> {
  claim are_the_open_cases(result, habits, marks, (_, at) => at == chair)

  marks.seats.open_rows(chair).map(cousin => Case { cousin, chair, habit: habits[cousin], marks })
}

pub fn each_chair(cousin: Cousin, habits: Habits, marks: Marks) -> List<Case> {
  claim are_the_open_cases(result, habits, marks, (who, _) => who == cousin)

  marks.seats.open_columns(cousin)
    .map(chair => Case { cousin, chair, habit: habits[cousin], marks })
}

// Whether there's a case for each open cell that's weighed, and for no other.
spec fn are_the_open_cases(
  cases: [Case],
  habits: Habits,
  marks: Marks,
  is_weighed: fn(Cousin, Chair) -> Bool,
) -> Bool {
  (every case in cases {
    is_weighed(case.cousin, case.chair)
      and marks.seats.is_open(case.cousin, case.chair)
      and case.habit == habits[case.cousin]
      and case.marks == marks
  })
    and every cousin in 0..table_size {
      every chair in 0..table_size {
        if is_weighed(cousin, chair) and marks.seats.is_open(cousin, chair) {
          any case in cases { case.cousin == cousin and case.chair == chair }
        }
      }
    }
}
