// What a book calls each kind of deduction, on its teaching page and in its hints.
import ./deduction { Deduction, Grade }

pub table Kind  | grade: Grade | title: Str {
  no_loop       | :easy        | "Miss nobody"
  follow_habit  | :easy        | "Follow the habit"
  match_arrow   | :easy        | "Match the arrow"
  read_back     | :easy        | "Read the habit backward"
  cross_check   | :medium      | "Match habits to open passes"
  look_ahead    | :medium      | "Look ahead"
  two_cousins   | :medium      | "Pair two cousins"
  two_chairs    | :medium      | "Pair two chairs"
  whoever_sits  | :hard        | "Try each possible sitter"
  wherever_sits | :hard        | "Try each possible chair"
}

pub table kind_of(deduction: Deduction) -> Kind {
  :no_loop(_)        => :no_loop
  :follow_habit(_)   => :follow_habit
  :match_arrow(_)    => :match_arrow
  :read_back(_)      => :read_back
  :cross_check(_)    => :cross_check
  :look_ahead(_)     => :look_ahead
  :two_cousins(_, _) => :two_cousins
  :two_chairs(_, _)  => :two_chairs
  :whoever_sits(_)   => :whoever_sits
  :wherever_sits(_)  => :wherever_sits
}

// A kind is taught with the grade that puzzles are graded by.
claim every deduction: Deduction { kind_of(deduction).grade == deduction.grade() }
