import random
import ./family { Record }
import ./helpers/families {
  Correction, Sketch, born, born_between, corrected, dead, family_of, sketched, undated,
}
import ./standings { Standing }
import ./wording

fn standings_in(kin: Family, this_year: Year = 2027) -> List<Standing> {
  standings.of(kin, contradictions.review(kin, this_year), this_year).values()
}

fn visible_ids(released: Family, working: Family) -> List<PersonId> {
  visible(released, working, 2027).people.keys()
}

test "it's the latest possible year that has to be over a century ago" {
  kin = family_of([born(1926), born_between(1800, 1927), born_between(1800, none), undated()], [])
  expect standings_in(kin) == [:born_long_ago, :may_be_living, :may_be_living, :may_be_living]
  expect standings_in(kin, 2028)[1] is :born_long_ago
}

test "a recorded death is enough, with or without its year" {
  expect standings_in(family_of([dead(born(2001), 2020), dead(undated())], [])) == [:dead, :dead]
}

test "someone with no dates is cleared by a public parent or child" {
  expect standings_in(family_of([born(1856), undated()], [(1, 2)]))[1] is :born_long_ago
  expect standings_in(family_of([born(1857), undated()], [(1, 2)]))[1] is :may_be_living
  expect standings_in(family_of([undated(), dead(born(1940))], [(1, 2)]))[0] is :born_long_ago
  expect standings_in(family_of([undated(), dead(born(1941))], [(1, 2)]))[0] is :may_be_living
}

test "a long line of ancestors is cleared by its last descendant" {
  kin = family_of(List.filled(4, undated()) + [born(1926)], [(1, 2), (2, 3), (3, 4), (4, 5)])
  expect visible_ids(kin, kin) == [1, 2, 3, 4, 5]
}

test "nobody is cleared by a hidden relative, or through one" {
  expect standings_in(family_of([undated(), born(1930)], [(1, 2)]))
    == [:dated_by_the_hidden, :may_be_living]
  expect standings_in(family_of([undated(), undated(), dead(born(1950))], [(1, 2), (2, 3)]))
    == [:dated_by_the_hidden, :may_be_living, :dead]
}

test "taking back a death hides that person, and whoever was cleared through them" {
  released = family_of([undated(), dead(born(1935)), born(1900)], [(1, 2)])
  working = family_of([undated(), born(1935), born(1900)], [(1, 2)])
  expect visible_ids(released, released) == [1, 2, 3]
  expect visible_ids(released, working) == [3]
}

test "a death that hasn't been released shows nobody" {
  expect visible_ids(family_of([born(1935)], []), family_of([dead(born(1935))], [])).is_empty()
}

test "a correction hides nobody whom the current records still clear, even by one that's new" {
  released = family_of([born(1900), born(1935)], [(1, 2)])
  expect visible_ids(released, family_of([undated(), born(1935)], [(1, 2)])).is_empty()
  expect visible_ids(released, family_of([undated(), dead(born(1935))], [(1, 2)])) == [1]
}

// The mother of someone born in 1990 may be living too, whichever parent's birth is named.
test "a corrected birth hides someone, though their other parent still makes them look old" {
  (father, mother, links) = (dead(born(1850)), born(each(1848, 1852)), [(1, 3), (2, 3)])
  released = family_of([father, mother, born(1890)], links)
  working = family_of([father, mother, born(1990)], links)
  expect visible_ids(released, working) == [1]
}

test "a death that's in dispute clears nobody" {
  expect standings_in(family_of([dead(born(1990), 1950)], [])) == [:in_doubt]
}

test "a slip in a child's year doesn't hide a father whose own birth clears him" {
  kin = family_of([dead(born(1880), 1930), born(1940)], [(1, 2)])
  expect standings_in(kin) == [:born_long_ago, :in_doubt]
}

// ## Entries that are taken back

test "whatever the edit, it hides someone just if the rules for taking an entry back say so" {
  child = each(
    dead(born(1927), 1990),
    dead(born(1926), 1990),
    dead(born_between(1900, none), 1927),
    dead(born_between(1900, none), 1926),
    dead(undated()),
    born(1926),
    undated(),
  )
  released = family_of([dead(born_between(1850, 1900)), child], [(1, 2)])
  edits: List<Correction> = [
    :name(1), :birth(1, 190), :birth(1, none), :latest_birth(1, 191), :death(1, 199),
    :death(1, none), :no_death(1), :unlink(1), :removal(0), :name(0), :sources_and_notes(1),
  ]

  working = corrected(released, [each(edits)])
  still_safe = released.among(slowly_cleared(without_the_taken_back(released, working)))
  expect visible(released, working, 2027) == released.among(slowly_cleared(still_safe))
}

test "someone who is taken back clears nobody in the current records either" {
  released = family_of([born(1850), born(1880), born(1990)], [(1, 2)])
  var working = family_of([born(1850), undated(), dead(born(1990), each(1995, 1950))], [(1, 2)])
  expect visible_ids(released, working) == [1, 2]
  working.people[1].name = "Patrick"
  expect visible_ids(released, working).is_empty()
}

// The mother's birth disputes her daughters', so only their father shows that the second is old.
test "someone who is taken back settles no doubt about a relative" {
  (others, links) = ([born(1880), born(1882), born(1850)], [(1, 2), (1, 3), (4, 3)])
  released = family_of([born(1852)] + others, links)
  var working = family_of([born(1890)] + others, links)
  expect visible_ids(released, working) == [3, 4]
  working.people[4].name = "Patrick"
  expect visible_ids(released, working).is_empty()
}

test "someone who is taken back still puts their relatives in doubt" {
  released = family_of([born(1852), born(1880)], [(1, 2)])
  working = family_of([Person { ..born(1952), name: "Mary" }, born(1880)], [(1, 2)])
  expect visible_ids(released, working).is_empty()
}

test "an edit to their dates hides someone only until their released birth is a century old" {
  (released, working) = (family_of([dead(born(1927))], []), family_of([dead(born(1905))], []))
  expect visible_ids(released, working).is_empty() and visible(released, working, 2028) == released
}

// ## Contradictions that haven't been named yet
// In each of these, the corrected birth may be named in another contradiction first.

// Mary, Frank, their undated son Con, and Mary's daughter Ann.
fn marys_family(mary_born: Year) -> Family {
  people = [born(mary_born), dead(born(1850), 1900), undated(), born(1880)]
  family_of(people, [(1, 3), (2, 3), (1, 4)])
}

test "a mother's corrected birth hides her undated son, whichever contradiction is named" {
  // By 1910, he may or may not be over a hundred, but his father's dates can't settle it.
  var working = marys_family(each(1952, 1910))
  released = marys_family(1852)
  if each(true, false) { working.links.reverse() }
  expect visible_ids(released, released) == [1, 2, 3, 4]
  expect visible_ids(released, working) == [2]
}

test "a mother's corrected birth hides each of her daughters" {
  released = family_of([born(1852), born(1880), born(1882)], [(1, 2), (1, 3)])
  working = family_of([born(1952), born(1880), born(1882)], [(1, 2), (1, 3)])
  expect visible_ids(released, working).is_empty()
}

test "a corrected birth hides a grandchild, though the parent between them is dead" {
  (others, links) = ([born(1830), dead(undated()), born(1860)], [(1, 2), (1, 3), (3, 4)])
  released = family_of([born(1800)] + others, links)
  expect visible_ids(released, family_of([born(1950)] + others, links)) == [3]
}

test "a death doesn't clear someone whose birth is corrected to after it" {
  released = family_of([dead(undated(), 1940), dead(born(1890), 1950)], [(2, 1)])
  working = family_of([dead(undated(), 1940), dead(born(1990), 1950)], [(2, 1)])
  expect visible_ids(released, working).is_empty()
}

test "someone whose own birth and death contradict each other is hidden, however long ago" {
  released = family_of([dead(born(1850), 1910)], [])
  expect visible_ids(released, family_of([dead(born(1850), 1810)], [])).is_empty()
}

test "a link that's contradicted clears nobody" {
  // Only the father's death makes the mother old, and their son may not be hers.
  people = [born(1850), dead(undated(), 1900), born(1850), born(1952)]
  expect standings_in(family_of(people, [(1, 3), (2, 3), (1, 4)]))[0] is :in_doubt
}

test "the team is told that someone who isn't named is in doubt" {
  expect standings_in(marys_family(1952)) == [:in_doubt, :dead, :in_doubt, :in_doubt]
}

test "a slip hides no relative whose dates agree with it either way" {
  people = [born(1800), born(1830), born(1835), undated(), dead(undated(), 1890)]
  kin = family_of(people, [(1, 2), (2, 3), (1, 4), (1, 5)])
  expect standings_in(kin) == [:born_long_ago, :in_doubt, :in_doubt, :born_long_ago, :dead]
}

test "a loop of parents hides those near it, and nobody who is unrelated" {
  people = [born(1800), born(1830), undated(), born(1850), undated()]
  links: List<(Int, Int)> = [(1, 2), (2, 3), (4, 5)]
  expect visible_ids(family_of(people, links), family_of(people, links + [(2, 1)])) == [4, 5]
}

// ## Generated families

fn consistent(sketches: [Sketch]) -> Family {
  contradictions.review(sketched(sketches), 2027).undisputed
}

// Lets in one person at a time, if the records of those who are already in make them safe.
fn slowly_cleared(kin: Family) -> Set<PersonId> {
  var public = Set<PersonId>()
  for _ in 0..kin.people.size {
    for id, person in kin.people {
      var with_them = copy public
      with_them.add(id)
      :possible(ranges) = births.narrow(kin.among(with_them), 2027) else panic("it's consistent")
      if person.death is not none or ranges.latest.years.at(id) <= 1926 { public = with_them }
    }
  }

  public
}

test "just those are shown whom a slow, plain search clears" (sketches: List<Sketch>) {
  kin = consistent(sketches)
  expect visible(kin, kin, 2027) == kin.among(slowly_cleared(kin))
}

test "visitors get what they would if the hidden had never been entered" (sketches: List<Sketch>) {
  kin = consistent(sketches)
  shown = visible(kin, kin, 2027)
  expect visible(shown, shown, 2027) == shown
}

// ## Generated corrections to a release

// All that has to stay as it was released, for this person to stay on show.
fn must_keep(released: Family, kin: Family, id: PersonId) -> List<Text> {
  (was, person) = (released.people[id], kin.people.get(id) else return [])
  var parts: List<Text> = [person.name]
  if was.death is none or min(was.birth.latest else 2027, was.death_year() else 2027) <= 1926 {
    return parts
  }

  parts.extend([wording.birth(person.birth), wording.death(person.death)])
  for link in released.links {
    if link.child == id and kin.links.any(it => (it.parent, it.child) == (link.parent, id)) {
      parts.push("child of {link.parent}")
    }
  }

  parts
}

fn without_the_taken_back(released: Family, working: Family) -> Family {
  working.among(Set.of(working.people.keys().filter(id => {
    not released.people.has(id)
      or must_keep(released, working, id) == must_keep(released, released, id)
  })))
}

test "after corrections that agree, those are shown whom both versions clear" (
  sketches: List<Sketch>,
  corrections: List<Correction>,
) {
  released = consistent(sketches)
  working = contradictions.review(corrected(released, corrections), 2027).undisputed
  still_safe = released.among(slowly_cleared(without_the_taken_back(released, working)))
  expect visible(released, working, 2027) == released.among(slowly_cleared(still_safe))
}

test "no correction shows anyone new, or leaves someone cleared by the hidden" (
  sketches: List<Sketch>,
  corrections: List<Correction>,
) {
  released = consistent(sketches)
  shown = visible(released, corrected(released, corrections), 2027)
  expect slowly_cleared(released).has_all(Set.of(shown.people.keys()))
  expect slowly_cleared(shown) == Set.of(shown.people.keys())
}

// Believes each record in turn, unless those that are already believed contradict it.
fn settled_in_order(kin: Family, records: [Record]) -> Family {
  var believed = Set<Record>()
  for record in records {
    if births.is_consistent(kin.keeping(it => it == record or believed.has(it)), 2027) {
      believed.add(record)
    }
  }

  kin.keeping(it => believed.has(it))
}

// Returns those who are shown, and whom some way of mending the records leaves young and with no
// death. Someone whose own birth and death each clear them is shown regardless.
fn shown_too_soon(kin: Family, tries: Int) -> Set<PersonId> {
  shown = public_ids(kin, contradictions.review(kin, 2027), 2027)
    .filter(id => not kin.is_dead(id) or (kin.people[id].birth.latest else 2027) > 1926)
  var records = kin.links.map(link => Record.link(link.parent, link.child))
  for id, _ in kin.people { records.extend([:birth(id), :death(id)]) }
  var rng = random.new(1), young = Set<PersonId>()
  if shown.is_empty() { return young }
  for _ in 0..tries {
    rng.shuffle(edit records)
    mended = settled_in_order(kin, records)
    :possible(ranges) = births.narrow(mended, 2027) else panic("it's consistent")
    young.add_all(shown.filter(id => not mended.is_dead(id) and ranges.latest.years.at(id) > 1926))
  }

  young
}

test "whoever is shown is old or dead, whichever records turn out to be wrong" (
  sketches: List<Sketch>,
  corrections: List<Correction>,
) {
  expect shown_too_soon(corrected(sketched(sketches), corrections), 20).is_empty()
}

test "nobody is shown too soon, however a family of four is dated" {
  set_time_limit(120s)
  links = each([(1, 3), (2, 3), (1, 4)], [(1, 2), (2, 3), (3, 4)], [(1, 3), (2, 3), (3, 4)])
  choices = [undated(), dead(undated(), 1900), born(1850), born(1880), born(1910), born(1952)]
  for number in 0..6 * 6 * 6 * 6 {
    people = [1, 6, 36, 216].map(place => copy choices[number / place % 6])
    expect shown_too_soon(family_of(people, links), 6).is_empty()
  }
}
