import unicode
import ../rules/names

// Says what's wrong with a name, given the names that the others of its kind have.
pub fn name_problem(name: Str, taken: [Text]) -> Text? {
  match try names.problem(name, Set.of(taken.map(other => unicode.name_key(other)))) {
    :blank => "Give it a name."
    :taken => "That name is taken."
  }
}

pub view NameField(edit name: Text, problem: Text?, longest: Int? = 40) {
  <label>
    "Name"
    <input autofocus maxlength={longest} aria-invalid={problem is not none} value={edit @name}/>
  </label>
  if problem is some(text) { <small class="danger" role="alert">{text}</small> }
}

// `name` is the saved name of what a form is about. If another tab opens a different design, the
// same id may stand for something else altogether.
pub view RenameNotice(name: Text) {
  var first_name = copy name

  if name != @first_name {
    <p class="alert warning" role="alert">
      "Another tab has changed “{@first_name}” to “{name}”, which is what this form now edits."
    </p>
  }
}
