import random

const eight = "Priya:she:41,Zoë:she:12,Alexander:he:38,Mina:she:15,Rafael:he:22,Wen:she:30,"
  + "Oscar:he:7,Charlotte:she:19"

fn with_ninth(entry: Str) -> Cousins { Cousins.read("{eight},{entry}") }

test "the nine are put eldest first, whatever their order" (seed: u64) {
  var rng = random.new(seed), entries = "{eight},Tom:he:9".split(',').map(entry => "{entry}")
  rng.shuffle(edit entries)
  guests = Cousins.read(entries.join(",")).guests
  expect guests.map(one => "{one.name} {one.gender.subject} {one.age}").join(", ")
    == "Priya she 41, Alexander he 38, Wen she 30, Rafael he 22, Charlotte she 19, Mina she 15, "
      + "Zoë she 12, Tom he 9, Oscar he 7"
}

test "a name is kept as typed, and its length is in letters" {
  name = each("Bo", "bo", "McKenna", "Zoe", "ÉÉÉÉÉÉÉÉÉ", "Åsà", "Þórð")
  expect with_ninth("{name}:he:99").guests[0].name == name
}

test "a name that's too short, too long or not all letters is refused" {
  name = each("", "T", "É", "Alexandros", "T0m", " Tom", "Jo-Ann", "D’Arcy", "<b>")
  expect with_ninth("{name}:he:9") fails Mistake.wrong_name(_)
}

test "an accent is refused unless it makes a letter of Latin-1 with the one before it" {
  name = each("\u{308}Zoe", "Zoe\u{308}\u{308}", "Zoë\u{301}", "Spin\u{308}al", "Mas\u{30c}a")
  expect with_ninth("{name}:he:9") fails Mistake.wrong_name(_)
}

test "each accented letter of Latin-1 is one letter, however it's typed" {
  letter = each("ÀÁÂÃÄÅÇÈÉÊËÌÍÎÏÑÒÓÔÕÖÙÚÛÜÝàáâãäåçèéêëìíîïñòóôõöùúûüýÿ".char_list())
  usual = "{letter}"
  pasted = unicode.nfd(usual)
  expect pasted.char_count() == 2
  expect with_ninth("{pasted.repeat(8)}{usual}:he:99").guests[0].name == usual.repeat(9)
  expect with_ninth("{pasted.repeat(10)}:he:99") fails Mistake.wrong_name(_)
}

test "the letters are A to Z and those of Latin-1, in either case" {
  letters = "ABCDEFGHIJKLMNOPQRSTUVWXYZabcdefghijklmnopqrstuvwxyz"
    + "ÀÁÂÃÄÅÆÇÈÉÊËÌÍÎÏÐÑÒÓÔÕÖØÙÚÛÜÝÞßàáâãäåæçèéêëìíîïðñòóôõöøùúûüýþÿ"
  for code in 0..0x500 {
    letter = Char.of(u32(code)) else panic("it's below the surrogates")
    expect is_name("a{letter}") == letters.contains("{letter}")
  }
}

test "an age is a whole number from 1 to 99" {
  expect with_ninth("Tom:he:1").guests[8].age == 1
  expect with_ninth("Tom:he:99").guests[0].age == 99
  age = each("", "0", "100", "-9", "+9", "9.5", "nine", "9 ", "18446744073709551625")
  expect with_ninth("Tom:he:{age}") fails Mistake.wrong_age("Tom")
}

test "each person has three parts, and the second is he or she" {
  for entry in ["", "Tom", "Tom:he", "Tom:9", "Tom:he:9:9", "Tom:he:9,"] {
    expect with_ninth(entry) fails Mistake.wrong_shape(_)
  }

  for entry in ["Tom::9", "Tom:He:9", "Tom:male:9", "Tom:9:he"] {
    expect with_ninth(entry) fails Mistake.wrong_pronoun("Tom")
  }
}

test "there have to be nine" {
  expect Cousins.read("") fails Mistake.wrong_count(0)
  expect Cousins.read(eight) fails Mistake.wrong_count(8)
  expect with_ninth("Tom:he:9,Bo:he:1") fails Mistake.wrong_count(10)
}

test "two of one age or one name are refused" {
  expect with_ninth("Tom:he:41") fails Mistake.same_age("Priya", "Tom")
  expect with_ninth("Tom:he:07") fails Mistake.same_age("Oscar", "Tom")
  expect with_ninth("{each("Wen", "wen", "ZOË", "ZOE\u{308}")}:he:9") fails Mistake.same_name(_)
}
