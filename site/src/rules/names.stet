// Which names a mode, a command or a task may have. This isn't a claim on Design, since a design
// that's already saved in the browser has to load whatever its names.
import unicode

pub type NameProblem = blank | taken

// `taken` has the `unicode.name_key` of each other name of its kind.
pub fn problem(name: Str, taken: Set<Text>) -> NameProblem? {
  if unicode.trim(name).is_empty() { return :blank }
  if taken.has(unicode.name_key(name)) { return :taken }
  none
}

// The first name that a form would refuse, if they were entered in this order.
pub fn first_refused(names: [Text]) -> (Text, NameProblem)? {
  var taken = Set<Text>()
  for name in names {
    if problem(name, taken) is some(found) { return (name, found) }
    taken.add(unicode.name_key(name))
  }

  none
}
