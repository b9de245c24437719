import ./deduction { deductions_up_to }
import ./examples { some_family }
import ./kind { kind_of }

test "a nudge names chairs or cousins, and never both" {
  family = some_family()
  for deduction in deductions_up_to(:hard) {
    kind = kind_of(deduction)
    words = "{kind.title} {where_to_look(deduction, family)} {question(kind)}"
    has_name = family.people.any(person => words.contains(person.name))
    expect has_name != words.bytes.any(byte => byte.is_digit())
  }
}
