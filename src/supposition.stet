// The cases that a step weighs, before they're put into words.
import ./grid { Grid }
import ./habit { Habit }
import ./marks { Marks }
import ./prospects { Prospects, prospects, with_ring }
import ./puzzle { Habits }
import ./seating { Chair, Cousin, table_size }
import ./story { Story }

// That a certain cousin sits in a certain chair.
pub data Supposition {
  cousin: Cousin,
  chair: Chair,
  habit: Habit,
  marks: Marks,  // the reader's, before the step
}

// The reader's first grid, with this supposed.
pub fn Supposition.seats(self) -> Grid { with_ring(@marks.seats, @cousin, @chair) }

pub fn Supposition.prospects(self) -> Prospects { prospects(@habit, @cousin, @chair, @marks) }

// Whether this is what happened, and all that's worked out from it is true.
spec fn Supposition.is_borne_out(self, story: Story) -> Bool {
  story.seating[@chair] == @cousin
    and @seats().admits(story.seating)
    and @prospects().aims[@habit.target(story.seating, @chair)]
    and @prospects().passes[story.exit(@chair)]
    and @prospects().seats.admits(story.seating)
}

pub proof fn a_true_supposition_is_borne_out(case: Supposition, habits: Habits, story: Story) {
  require story.follows(habits), case.marks.admit(story), case.habit == habits[case.cousin]
  claim if story.seating[case.chair] == case.cousin { case.is_borne_out(story) }
}

pub fn each_sitter(chair: Chair, habits: Habits, marks: Marks) -> List<Supposition> {
  claim are_the_open_cases(result, habits, marks, (_, at) => at == chair)

  marks.seats.open_rows(chair)
    .map(cousin => Supposition { cousin, chair, habit: habits[cousin], marks })
}

pub fn each_chair(cousin: Cousin, habits: Habits, marks: Marks) -> List<Supposition> {
  claim are_the_open_cases(result, habits, marks, (who, _) => who == cousin)

  marks.seats.open_columns(cousin)
    .map(chair => Supposition { cousin, chair, habit: habits[cousin], marks })
}

// Whether there's a case for each open cell that's weighed, and for no other.
spec fn are_the_open_cases(
  cases: [Supposition],
  habits: Habits,
  marks: Marks,
  is_weighed: fn(Cousin, Chair) -> Bool,
) -> Bool {
  (every case in cases {
    is_weighed(case.cousin, case.chair)
      and marks.seats.is_open(case.cousin, case.chair)
      and case.habit == habits[case.cousin]
      and case.marks == marks
  })
    and every cousin in 0..table_size {
      every chair in 0..table_size {
        if is_weighed(cousin, chair) and marks.seats.is_open(cousin, chair) {
          any case in cases { case.cousin == cousin and case.chair == chair }
        }
      }
    }
}
