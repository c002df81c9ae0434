// Each of these is `after`, with one part put back as it was.
fn partly_undone(before: Person, after: Person) -> List<Person> {
  // A new field won't compile until it's listed here.
  Person { name, second_name, place, birth: bracket, death: ending, notes } = before
  Birth { earliest, latest, source } = bracket
  var others: List<Person> = [
    Person { ..after, name },
    Person { ..after, second_name },
    Person { ..after, place },
    Person { ..after, birth: Birth { ..after.birth, earliest, latest } },
    Person { ..after, birth: Birth { ..after.birth, source } },
    Person { ..after, death: ending },
    Person { ..after, notes },
  ]

  if ending is some(was) and after.death is some(now) {
    others.push(Person { ..after, death: Death { ..now, year: was.year } })
    others.push(Person { ..after, death: Death { ..now, source: was.source } })
  }

  others
}

test "each part of an edit shows in its line of the history" (before: Person, after: Person) {
  for other in partly_undone(before, after) {
    expect (correction(before, other) == correction(before, after)) == (other == after)
  }
}
