// Reads a class file. Every name has to be declared, so that a misspelling is refused, and can't
// let an excluded movement or a repeated muscle through.
import unicode
import ./class { Class, Client, Exercise, Need, Station }
import ./equipment { Equipment, Weight }
import ./equipment_section { find_gear, read_equipment }
import ./quantities { read_count, read_weight, split_count }
import ./sections { Entry, Mistake, Section, same_name }

const default_leeway = 10

// The muscles and movements that [class] declares.
data Vocabulary { muscles: List<Text>, movements: List<Text> }

fn check_headings(file: [Section]) {
  for at, section in file {
    match section.kind {
      "class" | "equipment" => if file[..at].any(earlier => earlier.kind == section.kind) {
        fail section.mistake("there's already a [{section.kind}] section")
      }
      "station" | "exercise" | "client" => if section.name.is_empty() {
        fail section.mistake("expected a name, as in [{section.kind} NAME]")
      }
      else =>
        fail section.mistake("a heading begins with class, equipment, station, exercise or client")
    }
  }
}

fn check_names_differ(named: [Section]) {
  for at, section in named {
    if named[..at].first_where(other => same_name(other.name, section.name)) is some(earlier) {
      fail section.mistake("'{section.name}' is already on line {earlier.line}")
    }
  }
}

fn listed(section: Section, key: Str) -> List<Text> {
  entry = section.find(key) else return []
  entry.parts()
}

// Returns the names that `key` lists, spelled as in `declared`.
fn declared_names(section: Section, key: Str, declared: [Text], what: Str) -> List<Text> {
  entry = section.find(key) else return []
  var names = List<Text>()
  for part in entry.parts() {
    // A movement and an exercise may share a name, and then both are meant.
    matches = declared.filter(name => same_name(name, part))
    if matches.is_empty() { fail entry.mistake("'{part}' isn't {what}") }
    for name in matches { names.push_unique(name) }
  }

  names
}

fn read_unit(settings: Section) -> Text {
  entry = settings.find("unit") else return "kg"
  unit = entry.value.lower_ascii()
  if unit != "kg" and unit != "lb" { fail entry.mistake("the unit is kg or lb") }
  unit
}

fn read_laps(settings: Section, stations: Size) -> Size {
  entry = settings.find("laps") else return 1
  laps = read_count(entry, entry.value)
  if laps == 0 { fail entry.mistake("a class has at least one lap") }
  if laps > 1 and stations == 1 {
    fail entry.mistake("more laps of a single station would work its muscles in consecutive rounds")
  }

  laps
}

fn read_leeway(settings: Section) -> Size {
  entry = settings.find("leeway") else return default_leeway
  if entry.value.strip_suffix("%") is some(number) and number.trim().to_int() is some(percent) {
    if 0 <= percent <= 100 { return percent }
  }

  fail entry.mistake("the leeway is a whole percentage from 0% to 100%")
}

// "dumbbells" may mean one or a pair, and a guess could leave two clients with half a pair each.
fn implied_count(entry: Entry, name: Str, equipment: Equipment) -> Text {
  key = unicode.name_key(name)
  if key.ends_with("s") and not key.ends_with("ss") {
    example = if find_gear(equipment, name) is none { "dumbbells" } else { name }
    fail entry.mistake("'{name}' needs a count, as in '2 x {example}' or '1 x {example}'")
  }

  "1"
}

fn read_needs(section: Section, equipment: Equipment) -> List<Need> {
  entry = section.find("needs") else return []
  var needs = List<Need>()
  for part in entry.parts() {
    (digits, name) = split_count(part) else (implied_count(entry, part, equipment), part)
    gear = find_gear(equipment, name) else fail entry.mistake("'{name}' isn't in [equipment]")
    count = read_count(entry, digits)
    if count == 0 {
      fail entry.mistake("an exercise needs at least 1 of '{name}'")
    }

    if needs.any(need => need.gear == gear) { fail entry.mistake("'{name}' is listed twice") }
    needs.push(Need { gear, count })
  }

  if needs.count(need => equipment.gear[need.gear].role != :device) > 1 {
    fail entry.mistake("only one of these may have a weight; a bar brings its own plates")
  }

  needs
}

fn read_exercise(section: Section, words: Vocabulary, equipment: Equipment) -> Exercise {
  if section.kind == "station" {
    section.allow_only(["works", "movements", "needs", "alternatives"])
  } else {
    section.allow_only(["works", "movements", "needs"])
  }

  name = section.name
  if name.has(',') or name.has(':') or same_name(name, "avoid") {
    fail section.mistake("an exercise's name can't have a comma or a colon, or be 'avoid'")
  }

  muscles = declared_names(section, "works", words.muscles, "one of the muscles in [class]")
  if muscles.is_empty() {
    fail section.mistake("say which muscles it works, as in 'works: legs'")
  }

  movements =
    declared_names(section, "movements", words.movements, "one of the movements in [class]")
  Exercise { name, muscles, movements, needs: read_needs(section, equipment) }
}

fn find_exercise(entry: Entry, name: Str, exercises: [Exercise]) -> Size {
  exercises.find_where(exercise => same_name(exercise.name, name))
    else fail entry.mistake("'{name}' isn't a station or an exercise")
}

// `written` has the section that each exercise was read from.
fn read_station(exercise: Size, written: [Section], exercises: [Exercise]) -> Station {
  var alternatives = List<Size>()
  if written[exercise].find("alternatives") is some(entry) {
    for name in entry.parts() {
      alternatives.push_unique(find_exercise(entry, name, exercises))
    }

    alternatives.retain(other => other != exercise)
  } else {
    main_muscle = exercises[exercise].muscles[0]
    for other, section in written {
      is_spare = section.kind == "exercise"
      if is_spare and exercises[other].muscles.has(main_muscle) { alternatives.push(other) }
    }
  }

  Station { exercise, alternatives }
}

fn read_finisher(settings: Section, exercises: [Exercise]) -> List<Size> {
  entry = settings.find("finisher") else return []
  var finisher = List<Size>()
  for name in entry.parts() {
    exercise = find_exercise(entry, name, exercises)
    if not exercises[exercise].needs.is_empty() {
      fail entry.mistake("'{exercises[exercise].name}' needs equipment, so it can't be a finisher")
    }

    finisher.push_unique(exercise)
  }

  finisher
}

fn read_client(section: Section, words: Vocabulary, class: Class) -> Client {
  avoidable = words.movements + class.exercises.map(exercise => exercise.name)
  avoids =
    declared_names(section, "avoid", avoidable, "an exercise or one of the movements in [class]")
  var loads = Map<Size, Weight>()
  for entry in section.entries {
    if same_name(entry.key, "avoid") { continue }
    exercise = find_exercise(entry, entry.key, class.exercises)
    if class.exercises[exercise].weighted_need(class.equipment) is none {
      fail entry.mistake("'{entry.key}' needs no weights, so it can't have a load")
    }

    loads[exercise] = read_weight(entry, entry.value, class.unit)
  }

  Client { name: section.name, avoids, loads }
}

// Otherwise a forgotten `takes` would leave the plates in the pile with no warning. `owned` has the
// line that each gear was read from.
fn check_kinds_are_used(owned: [Entry], equipment: Equipment, exercises: [Exercise]) {
  for at, gear in equipment.gear {
    if gear.role != :plate or gear.plate_kind().is_empty() { continue }
    if equipment.gear.any(bar => bar.sleeve.kinds.has(at)) { continue }
    if exercises.any(exercise => exercise.needs.any(need => need.gear == at)) { continue }
    name = owned[at].key
    fail owned[at].mistake("no bar takes '{name}'; add 'takes {name}' to a bar's line")
  }
}

fn required(file: [Section], kind: Str) -> Section {
  file.first_where(section => section.kind == kind)
    else fail Mistake { line: none, message: "the file has no [{kind}] section" }
}

pub fn read_class(text: Str) -> Class {
  file = sections.split(text)
  check_headings(file)
  settings = required(file, "class")
  _ = required(file, "station")
  _ = required(file, "client")

  settings.allow_only(["laps", "unit", "leeway", "muscles", "movements", "finisher"])
  unit = read_unit(settings)
  words = Vocabulary {
    muscles: listed(settings, "muscles"),
    movements: listed(settings, "movements"),
  }

  owned = file.filter(section => section.kind == "equipment").flat_map(section => section.entries)
  equipment = read_equipment(owned, unit)

  written = file.filter(section => section.kind is "station" | "exercise")
  check_names_differ(written)
  exercises = written.map(section => read_exercise(section, words, equipment))
  check_kinds_are_used(owned, equipment, exercises)
  var stations = List<Station>()
  for at, section in written {
    if section.kind == "station" { stations.push(read_station(at, written, exercises)) }
  }

  var class = Class {
    title: if settings.name.is_empty() { "Circuit class" } else { settings.name },
    unit,
    laps: read_laps(settings, stations.size),
    leeway: read_leeway(settings),
    equipment,
    exercises,
    stations,
    finisher: read_finisher(settings, exercises),
    clients: [],
  }

  people = file.filter(section => section.kind == "client")
  check_names_differ(people)
  class.clients = people.map(section => read_client(section, words, class))
  class
}
