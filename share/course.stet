// A golf course.

pub type CourseName = Text
  where not it.is_blank() and it.char_count() <= 60, "Enter a name of up to 60 characters."

pub data Course { name: CourseName }
