import unicode

// Says what's wrong with a name, given the names that the others of its kind have.
pub fn name_problem(name: Str, taken: [Text]) -> Text? {
  trimmed = unicode.trim(name)
  if trimmed.is_empty() { return "Give it a name." }
  if taken.any(other => unicode.name_key(other) == unicode.name_key(trimmed)) {
    return "That name is taken."
  }

  none
}

pub view NameField(edit name: Text, problem: Text?) {
  <label>
    "Name" <input autofocus maxlength="40" aria-invalid={problem is not none} value={edit @name}/>
  </label>
  if problem is some(text) { <small class="danger" role="alert">{text}</small> }
}
