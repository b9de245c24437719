// Says where to look for a step. It's never given the marks or the answer, so it can't tell what
// the step finds.
import ./deduction { Deduction }
import ./family { Family }
import ./grid { Line }
import ./kind { Kind }
import ./wording { chairs, names }

// Chairs or cousins, and never both, which could give a seat away.
type Focus = chairs(List<Line>) | cousins(List<Line>)

fn focus(deduction: Deduction) -> Focus {
  match deduction {
    :no_loop(chair) | :follow_habit(chair) | :match_arrow(chair) | :read_back(chair) =>
      :chairs([chair])
    :cross_check(chair) | :look_ahead(chair) | :whoever_sits(chair) => :chairs([chair])
    :two_chairs(a, b) => :chairs([a, b])
    :two_cousins(a, b) => :cousins([a, b])
    :wherever_sits(cousin) => :cousins([cousin])
  }
}

pub fn where_to_look(deduction: Deduction, family: Family) -> Text {
  match focus(deduction) {
    :chairs(these) => "{if these.size == 1 { "chair" } else { "chairs" }} {chairs(these, "and")}"
    :cousins(these) => names(these, "and", family)
  }
}

// What to ask oneself there. It's the same in every puzzle.
pub table question(kind: Kind) -> Str {
  :no_loop       => "What would close its run, or end it too soon?"
  :follow_habit  => "Where could its sitter’s habit send the plate?"
  :match_arrow   => "Whose habit could have drawn its arrow?"
  :read_back     => "Where does its habit need the others to sit?"
  :cross_check   => "Which of its sitters and passes go together?"
  :look_ahead    => "What would each of its open passes need?"
  :two_cousins   => "Which chairs are left to each?"
  :two_chairs    => "Which sitters are left to each?"
  :whoever_sits  => "What holds whoever sits there?"
  :wherever_sits => "What holds wherever that cousin sits?"
}
