import ./examples { family_named }

fn person(name: Str, gender: Gender, household: Int) -> Person {
  Person { name, gender, age: 20, household }
}

test "a family is in order of age and of initial, and everyone has two siblings" (seed: u64) {
  var rng = random.new(seed)
  family = Family.draw(edit rng)
  expect family.people.map(one => one.name.first_bytes(1)).join("") == "ABCDEFGHJ"
  for at in 1..9 { expect family.people[at - 1].age > family.people[at].age }
  expect family.people[8].age >= 6
  for one in family.people {
    expect family.people.count(other => other.household == one.household) == 3
  }
}

test "each kind of habit, in words" {
  family = Family {
    people: [person("Ada", :female, 0), person("Bao", :male, 0), person("Cleo", :female, 1)],
  }

  expect family.describe(0, :count(2, :left)) == "Passes two seats to her left."
  expect family.describe(1, :count(1, :right)) == "Passes one seat to his right."
  expect family.describe(0, :to_chair(0)) == "Passes to whoever sits in chair 1."
  expect family.describe(0, :to_cousin(1)) == "Passes straight to her brother Bao."
  expect family.describe(0, :to_cousin(2)) == "Passes straight to Cleo."
  expect family.describe(1, :beside(0, :left))
    == "Passes to whoever sits beside his sister Ada, on Ada’s left."
  expect family.describe(2, :toward(0))
    == "Passes one seat toward Ada, going the shorter way round."
  expect family.describe(0, :neighbor(:younger)) == "Passes to the younger of her two neighbors."
  expect family.describe(1, :opposite(:elder))
    == "Passes to the elder of the two who sit four seats from him."
  expect family.describe(0, :first_of(1, 2, :left))
    == "Looks clockwise from her own chair, and passes to whichever of Bao and Cleo comes first."
  expect family.describe(0, :midway(1, 2))
    == "Passes to whoever sits as many seats from Bao as from Cleo."
}

fn short_names(family: Family) -> Text {
  List.filled_by(9, cousin => "{family.short_name(cousin)}").join(" ")
}

test "the made-up cousins all go by their initials" (seed: u64) {
  var rng = random.new(seed)
  expect short_names(Family.draw(edit rng)) == "A B C D E F G H J"
}

test "a cousin is named in full if the initial is shared, small or an I" {
  expect short_names(family_named("Émile Mina McKenna Øyvind Isla lou Tom Zoë Åsa"))
    == "É Mina McKenna Ø Isla lou T Z Å"
  expect short_names(family_named("Émile Eva Tom tim Íde ßo Al Alex Bo"))
    == "Émile Eva Tom tim Íde ßo Al Alex B"
}
