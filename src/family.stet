// The cousins' names, ages and households, and their habits in words.
import random { Rng }
import unicode
import ./cousins { Cousins, Guest }
import ./habit { Habit }
import ./seating { Chair, Cousin, Side }

pub table Gender | subject: Str | possessive: Str | object: Str | sibling: Str {
  female         | "she"        | "her"           | "her"       | "sister"
  male           | "he"         | "his"           | "him"       | "brother"
}

pub data Person { name: Text, gender: Gender, age: Int, household: Int }

// Eldest first, and no two of an age.
pub type Family { pub readonly people: List<Person> }

// Initials run in order of birth, so that a pencil needs only one letter for each cousin and ages
// compare at a glance. There's no I, which would pass for a 1.
const female_names = [
  "Ada Amara Anouk Asha",
  "Bea Bruna Bonnie Blanca",
  "Cleo Cora Chiyo Carmen",
  "Dara Delia Dot Dilys",
  "Edie Elke Esme Etta",
  "Fen Flora Farah Freya",
  "Gita Greta Gwen Gilda",
  "Hana Hazel Hua Hilde",
  "Jia June Juno Jolene",
]

const male_names = [
  "Amir Anselm Arlo Abe",
  "Bao Basil Boris Bram",
  "Caleb Chen Cosmo Cyril",
  "Dov Dmitri Desmond Diego",
  "Emil Eamon Ezra Enzo",
  "Felix Femi Fritz Fergus",
  "Gus Gideon Goro Gaspar",
  "Hugo Hamid Hiro Homer",
  "Jun Jasper Joel Jorge",
]

pub fn Family.draw(edit rng: Rng) -> Family {
  var households = [0, 0, 0, 1, 1, 1, 2, 2, 2], people = List<Person>()
  var age = rng.between(30, 36)
  rng.shuffle(edit households)
  for cousin, household in households {
    gender = Gender.all[rng.below(2)]
    names = (if gender == :female { female_names } else { male_names })[cousin].words().list()
    people.push(Person { name: names[rng.below(names.size)], gender, age, household })
    age -= 1 + rng.below(3)
  }

  Family { people }
}

// The user's cousins take the places of these, eldest for eldest.
pub fn Family.recast(self, cousins: Cousins) -> Family {
  claim result.people.size == 9 and every at in 0..9 {
    result.people[at].name == cousins.guests[at].name
      and result.people[at].gender == cousins.guests[at].gender
      and result.people[at].age == cousins.guests[at].age
      and result.people[at].household == @people[at].household
  }

  Family {
    people: List.filled_by(cousins.guests.size, cousin => {
      Guest { name, gender, age } = cousins.guests[cousin]
      Person { name, gender, age, household: @people[cousin].household }
    }),
  }
}

pub fn Family.name(self, cousin: Cousin) -> Str { @people[cousin].name }

pub fn Family.initial(self, cousin: Cousin) -> Str { unicode.first_graphemes(@name(cousin), 1) }

// As it's taken at a glance: a capital, with no accent.
fn plain_initial(name: Str) -> Char { unicode.upper_char(unicode.nfd(name).char_list()[0]) }

pub fn Family.count_initial(self, letter: Char) -> Int {
  @people.count(person => plain_initial(person.name) == letter)
}

// The initial, unless that could be taken for another cousin's, for a figure or for a word.
pub fn Family.short_name(self, cousin: Cousin) -> Str {
  name = @name(cousin)
  letter = plain_initial(name)
  is_clear = unicode.is_upper(name.char_list()[0]) and letter != 'I' and @count_initial(letter) == 1
  if is_clear { @initial(cousin) } else { name }
}

pub fn Family.are_siblings(self, a: Cousin, b: Cousin) -> Bool {
  a != b and @people[a].household == @people[b].household
}

pub fn chair_number(chair: Chair) -> Int { chair + 1 }

pub fn seats_in_words(seats: Int) -> Str {
  ["one seat", "two seats", "three seats", "four seats"][seats - 1]
}

// A pronoun always means the habit's owner, so none comes after another cousin's name.
pub fn Family.describe(self, owner: Cousin, habit: Habit) -> Text {
  gender = @people[owner].gender
  match habit {
    :count(seats, side) => "Passes {seats_in_words(seats)} to {gender.possessive} {side.name}."
    :to_chair(chair) => "Passes to whoever sits in chair {chair_number(chair)}."
    :to_cousin(a) => "Passes straight to {@introduce(a, owner)}."
    :beside(a, side) =>
      "Passes to whoever sits beside {@introduce(a, owner)}, on {@name(a)}’s {side.name}."
    :toward(a) => "Passes one seat toward {@introduce(a, owner)}, going the shorter way round."
    :neighbor(age) => "Passes to the {age.name} of {gender.possessive} two neighbors."
    :opposite(age) => "Passes to the {age.name} of the two who sit four seats from {gender.object}."
    :first_of(a, b, side) => {
      looks = "Looks {rotation(side)} from {gender.possessive} own chair"
      "{looks}, and passes to whichever of {@name(a)} and {@name(b)} comes first."
    }
    :midway(a, b) => "Passes to whoever sits as many seats from {@name(a)} as from {@name(b)}."
  }
}

fn Family.introduce(self, cousin: Cousin, to: Cousin) -> Text {
  if not @are_siblings(cousin, to) { return @name(cousin) }
  "{@people[to].gender.possessive} {@people[cousin].gender.sibling} {@name(cousin)}"
}

table rotation(side: Side) -> Str {
  :left  => "clockwise"
  :right => "counterclockwise"
}
