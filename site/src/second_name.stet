// The line under a person's name, if they have a second one.
pub view SecondName(name: Str?) {
  if name is some(known) { <small class="second-name">"also {known}"</small> }
}
