// A golf course, and how an organizer types the order of its holes.

pub const max_holes = 18

pub type CourseName = Text
  where not it.is_blank() and it.char_count() <= 60, "Enter a name of up to 60 characters."

pub type HoleNumber = Int where 1 <= it <= max_holes, "Holes are numbered from 1 to 18."
pub type Par = Int where 3 <= it <= 6, "A par is from 3 to 6."

pub const usual_par: Par = 4

pub data Hole { key number: HoleNumber, par: Par }

pub data Course { name: CourseName, hardest_first: List<Hole> }
  where not hardest_first.is_empty() and has_no_repeats(hardest_first)

fn has_no_repeats(holes: [Hole]) -> Bool {
  holes.all(hole => holes.count(other => other.number == hole.number) == 1)
}

pub fn Course.has_hole(self, number: Int) -> Bool {
  @hardest_first.any(hole => hole.number == number)
}

// What's wrong with a typed order, in words for the organizer.
pub data BadOrder { reason: Text }

// Reads hole numbers, such as "3, 1 2". They have to make an unbroken run, so that a hole which was
// skipped by mistake is noticed.
pub fn read_order(text: Str) -> List<HoleNumber> {
  var numbers = List<HoleNumber>()
  spaced = text.replace(",", " ").replace("\t", " ")
  for word in spaced.split(' ') {
    if word.is_blank() { continue }
    number = read_number(word) else fail BadOrder { reason: "“{word}” isn't a hole from 1 to 18." }
    if numbers.has(number) { fail BadOrder { reason: "Hole {number} is listed twice." } }
    numbers.push(number)
  }

  (some(first), some(last)) = (numbers.min(), numbers.max())
    else fail BadOrder { reason: "List the holes, with the hardest first." }

  for number in first..=last {
    if not numbers.has(number) { fail BadOrder { reason: "Hole {number} is missing." } }
  }

  numbers
}

fn read_number(word: Str) -> HoleNumber? { HoleNumber.of(try word.to_int()) }

pub fn write_order(numbers: [HoleNumber]) -> Text { numbers.map(number => "{number}").join(" ") }
