import ./pinned_chart { ladder_of }

fn converted(name: Str, from: System, to: System) -> Text? {
  grade = from.grade_named(name) else panic("the test names a real grade")
  "{(try grade.convert(to)).name()}"
}

test "conversions agree with the usual charts" {
  expect converted("6a", :french, :yds) == "5.10a"
  expect converted("5.12b", :yds, :french) == "7b"
  expect converted("8a", :french, :yds) == "5.13b"
  expect converted("9a", :french, :uiaa) == "XI"
  expect converted("24", :ewbank, :french) == "7a"
  expect converted("7B+", :font, :hueco) == "V8"
  expect converted("V11", :hueco, :font) == "8A"
}

test "every grade keeps its name, its band and all of its conversions" {
  from = each(System.all)
  (grades, pinned) = (from.grades(), ladder_of(from.name))
  expect grades.map(grade => "{grade.name()} in band {grade.band}")
    == pinned.map(grade => "{grade.name} in band {grade.band}")

  for grade in pinned {
    for to in System.all {
      expect converted(grade.name, from, to) == grade.equivalents.get(to.name)
    }
  }
}

// This doesn't use the bands, so it would notice if a wide one were excusing a bad round trip.
test "a round trip moves a grade by at most one place, apart from Ewbank's 4" {
  (from, to) = (each(System.all), each(System.all))
  ladder = from.grades()
  for at, grade in ladder {
    if grade.convert(to)?.convert(from) is some(back) {
      moved = (ladder.find(back) else panic("it's of the same system")) - at
      expect moved.abs() <= if from is :ewbank and grade.name() == "4" { 2 } else { 1 }
    }
  }
}

test "a grade that spans two converts to the easier, and one that spans three to the middle" {
  expect converted("V3", :hueco, :font) == "6A"
  expect converted("VIII+", :uiaa, :french) == "7a+"
  expect converted("3", :french, :uiaa) == "III"
}

expect converted("6a", :french, :font) is none
expect converted("V3", :hueco, :yds) is none
expect System.font.grade_named("6a+")?.name() == "6A+"
expect System.french.grade_named("5.10a") is none and System.french.grade_named("") is none

test "each grade has a name of its own, and a system lists them easiest first" {
  system = each(System.all)
  ladder = system.grades()
  for at, grade in ladder {
    expect system.grade_named(grade.name()) == grade
    expect at == 0 or ladder[at - 1].is_easier_than(grade)
  }
}

test "every band is as narrow as its coarsest system allows" {
  family = each(Family.all)
  systems = System.all.filter(system => system.family == family)
  for band in 0..systems[0].bands().size {
    expect systems.map(system => system.bands()[band].size).min() == 1
  }
}

// The proofs say nothing of a call that panics, as one would if a chart had a gap.
test "every grade converts to a grade, and converting it again doesn't drift" {
  (from, to) = (each(System.all), each(System.all))
  if from.family != to.family { return }
  for grade in from.grades() {
    there = grade.convert(to) else panic("they're of one family")
    expect to.grades().has(there)
    expect there.convert(from)?.convert(to) == there
  }
}

// These orders come from how each system spells its grades, and not from the chart.
test "the charts list each system's grades in their real order" {
  for system in [System.french, System.font] {
    expect system.grades().map(grade => "{grade.name()}").is_sorted()
  }

  expect System.ewbank.grades().map(grade => grade.name().to_int() else -1) == numbers(1, 39)
  hueco = System.hueco.grades().map(grade => grade.name().trim_prefix("V").to_int() else -1)
  expect hueco == numbers(-1, 17)

  yds = numbers(0, 15).flat_map(n => {
    if n < 10 { ["5.{n}"] } else { ["a", "b", "c", "d"].map(letter => "5.{n}{letter}") }
  })

  expect System.yds.grades().map(grade => "{grade.name()}") == yds

  signed = "III IV V VI VII VIII IX X XI".words().list().flat_map(n => ["{n}-", "{n}", "{n}+"])
  uiaa = System.uiaa.grades().map(grade => grade.name()).join(" ")
  expect uiaa == "I II {signed.join(" ")} XII- XII"
}

fn numbers(first: Int, last: Int) -> List<Int> { List.filled_by(last - first + 1, i => first + i) }
