// The user's own nine cousins, from a list such as "Priya:she:41,Tom:he:9,…".
import unicode
import ./family { Gender }
import ./seating { table_size }

pub data Guest { name: Text, gender: Gender, age: Int }

// Eldest first.
pub type Cousins { pub readonly guests: List<Guest> }
  claim @guests.size == 9

  // A habit that goes by age or by name can't be read in two ways.
  claim every a in 0..9 {
    every b in 0..a {
      @guests[b].age > @guests[a].age and @guests[b].name != @guests[a].name
    }
  }

pub type Mistake =
  | wrong_count(Int)
  | wrong_shape(Text)
  | wrong_name(Text)
  | wrong_pronoun(Text)
  | wrong_age(Text)
  | same_name(Text)
  | same_age(Text, Text)

pub Mistake is Shown {
  fn text(self) -> LogLine {
    match self {
      :wrong_count(count) => "there have to be nine people, and the list has {count}"
      :wrong_shape(entry) => "{entry} needs a name, he or she, and an age, as in Tom:he:9"
      :wrong_name(name) =>
        "the name {name} has to be 2 to 9 letters, from A to Z or the accented letters of Latin-1"
      :wrong_pronoun(name) => "the name {name} has to be followed by he or she"
      :wrong_age(name) => "the age of {name} has to be a whole number from 1 to 99"
      :same_name(name) => "two people are named {name}, and a habit has to tell them apart"
      :same_age(a, b) => "the ages of {a} and {b} are the same, and a habit has to tell who is younger, so give one of them the nearest age that's free"
    }
  }
}

pub fn Cousins.read(list: Str) -> Cousins {
  var guests = List<Guest>()
  if not list.is_empty() {
    // In pasted text, an accent can be a character of its own, after its letter.
    for entry in unicode.nfc(list).split(',') { guests.push(read_guest(entry)) }
  }

  Cousins.of(guests)
}

fn read_guest(entry: Str) -> Guest {
  [name, pronoun, digits] = entry.split(':').list() else fail Mistake.wrong_shape(entry)
  if not is_name(name) { fail Mistake.wrong_name(name) }
  gender =
    Gender.all.first_where(one => one.subject == pronoun) else fail Mistake.wrong_pronoun(name)
  age = digits.parse_digits(10) else fail Mistake.wrong_age(name)
  if age < 1 or age > 99 { fail Mistake.wrong_age(name) }
  Guest { name, gender, age: Int(age) }
}

// The gaps are × and ÷.
fn is_name(name: Str) -> Bool {
  2 <= name.char_count() <= 9 and name.char_list().all(letter => {
    letter is 'A'..='Z' | 'a'..='z' | 'À'..='Ö' | 'Ø'..='ö' | 'ø'..='ÿ'
  })
}

fn Cousins.of(guests: [Guest]) -> Cousins {
  claim if succeeds {
    every guest in guests { result.guests.has(guest) }
  }

  // Nine people are refused only if two of them share an age or a name.
  claim if fails and guests.size == 9 {
    any a in 0..9 {
      any b in 0..a {
        guests[a].age == guests[b].age
          or unicode.lower(guests[a].name) == unicode.lower(guests[b].name)
      }
    }
  }

  if guests.size != table_size { fail Mistake.wrong_count(guests.size) }
  sorted = guests.sorted_by(guest => -guest.age)
  for at, guest in sorted {
    for elder in sorted[..at] {
      if unicode.lower(elder.name) == unicode.lower(guest.name) {
        fail Mistake.same_name(guest.name)
      }

      if elder.age == guest.age { fail Mistake.same_age(elder.name, guest.name) }
    }
  }

  Cousins { guests: sorted }
}
