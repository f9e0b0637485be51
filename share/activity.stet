// How a lead teacher describes an activity. A form shows the message that follows each `where`.

pub type Title = Text
  where not it.is_blank() and it.char_count() <= 80, "Enter a title of up to 80 characters."

pub type Steps = Text where it.char_count() <= 2_000, "Keep this to 2,000 characters."
pub type Materials = Text where it.char_count() <= 200, "Keep this to 200 characters."

pub table Subject | label: Str {
  reading         | "Reading"
  writing         | "Writing"
  math            | "Math"
  science         | "Science"
  world           | "History & geography"
  languages       | "Languages"
  art             | "Art"
  music           | "Music"
  games           | "Games & puzzles"
}

// The ages that an activity is made for, which says nothing about who has done it.
pub table Ages | label: Str {
  any_age      | "Any age"
  young        | "Ages 3 to 6"
  middle       | "Ages 7 to 11"
  teen         | "Ages 12 and up"
}

pub data Details { title: Title, subject: Subject, ages: Ages, materials: Materials, steps: Steps }
