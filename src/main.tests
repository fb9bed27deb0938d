// These tests run the real main on a simulated machine.
import server/scenarios { CommandResult, run_command, start_command }

const readme: Str = embed "../README.md"
const small: Str = embed "../examples/small.txt"
const small_plan: Str = embed "../examples/small.plan.txt"
const tuesday: Str = embed "../examples/tuesday.txt"

fn with_tool(scene: fn()) {
  scenarios.run(main, autostart: false, files: [("small.txt", small)], scene)
}

// A test's `file` goes on from here, so its first line is line 4, and is still in [class].
const monday = """
  [class Monday]
  muscles: legs, back, chest, core, arms, shoulders
  movements: jumping, twisting, kneeling
  """

fn run_monday(file: Str) -> CommandResult { run_command("-", input: "{monday}\n{file}") }

fn expect_plan(file: Str, plan: Str) {
  with_tool(() => {
    expect run_monday(file) == CommandResult { stdout: "{plan}\n" }
  })
}

fn expect_refusal(file: Str, message: Str) {
  with_tool(() => {
    expect run_monday(file) == CommandResult { exit_code: 1, stderr: "circuit: {message}\n" }
  })
}

// ---- The command ----

test "the whole plan for the small example" with scenarios {
  with_tool(() => {
    expect run_command("small.txt") == CommandResult { stdout: small_plan }
  })
}

test "README.md shows the small example and its plan in full" {
  expect readme.contains("```\n{small}```") and readme.contains("```\n{small_plan}```")
}

test "a class is read from standard input" with scenarios {
  with_tool(() => {
    expect run_command("-", input: tuesday).stdout.starts_with("Tuesday morning: 4 clients")
  })
}

test "a mistake in the file exits with 1, and a file that can't be read with 2" with scenarios {
  with_tool(() => {
    expect run_command("-", input: "\n[class")
      == CommandResult { exit_code: 1, stderr: "circuit: line 2: a heading ends with ']'\n" }
    expect run_command("-", input: [0xff])
      == CommandResult { exit_code: 1, stderr: "circuit: the class file isn't UTF-8 text\n" }
    expect run_command("x")
      == CommandResult { exit_code: 2, stderr: "circuit: \"x\": no such file or folder\n" }
    expect run_command("").exit_code == 2
  })
}

test "a reader that goes away ends the tool with 141" with scenarios {
  with_tool(() => {
    process = start_command("small.txt")
    process.close_output()
    expect process.wait_for_exit(1m) == 141
  })
}

// ---- Muscles and movements ----

test "a misspelled movement to avoid is refused" with scenarios {
  file = """
    [station Hops]
    works: legs
    movements: jumping
    [client Ann]
    avoid: jumpng
    """
  expect_refusal(file, "line 8: 'jumpng' isn't an exercise or one of the movements in [class]")
}

test "a second lap of a single station is refused" with scenarios {
  file = """
    laps: 2
    [station Plank]
    works: core
    [client Ann]
    """
  expect_refusal(
    file,
    "line 4: more laps of a single station would work its muscles in consecutive rounds",
  )
}

test "a client rests rather than work any of a station's muscles twice in a row" with scenarios {
  file = """
    [station Squat]
    works: legs
    [station Bridge]
    works: core, legs
    [client Ann]
    """
  plan = """
    Monday: 1 client, 2 stations, 1 lap

    STATIONS
      Station  Exercise  Works       Starts here
      1        Squat     legs        Ann
      2        Bridge    core, legs  -

    NOTES
      Ann, round 2: REST in place of Bridge (it would work legs twice in a row)

    SET-UP
      Station 1: nothing
      Station 2: nothing

    CHANGES
      Before round 2: nothing

    CARD FOR Ann
      Round  Station  Exercise  Load  Equipment
      1      1        Squat     -     -
      2      2        Rest
    """
  expect_plan(file, plan)
}

// ---- Comments and units ----

const hash_after_digit =
  "a '#' comes straight after a digit; write 'lb' for pounds, or put a space before a comment"

test "95# doesn't put 95 kg on the bar" with scenarios {
  file = "[equipment]\nplates: 2 x 20, 2 x 15, 2 x 2.5\n"
    + "barbell: 1 x 20, takes plates\n[station Squat]\nworks: legs\nneeds: barbell\n"
    + "[client Ann]\nSquat: 95#\n"
  expect_refusal(file, "line 11: {hash_after_digit}")
}

test "45# doesn't hide the plates that come after it" with scenarios {
  file = "unit: lb\n[equipment]\nplates: 2 x 45#, 2 x 25#\n"
    + "barbell: 1 x 45, takes plates\n[station Squat]\nworks: legs\nneeds: barbell\n"
    + "[client Ann]\nSquat: 95\n"
  expect_refusal(file, "line 6: {hash_after_digit}")
}

test "any other # begins a comment, which may have a 45# in it" with scenarios {
  file = """
    # The 45# plates stay at home.
    [equipment]
    plates: 2 x 10 #iron
    barbell: 1 x 20, takes plates
    [station Squat]
    works: legs#the main one
    needs: barbell
    [client Ann]
    Squat: 40 # was 95#
    """
  plan = """
    Monday: 1 client, 1 station, 1 lap

    STATIONS
      Station  Exercise  Works  Starts here
      1        Squat     legs   Ann

    SET-UP
      Station 1: 20 kg barbell with 10 on each side

    CHANGES
      None

    CARD FOR Ann
      Round  Station  Exercise  Load   Equipment
      1      1        Squat     40 kg  20 kg barbell with 10 on each side
    """
  expect_plan(file, plan)
}

test "kilo plates aren't taken for pounds, which would give Ann 133 lb of her 85" with scenarios {
  file = """
    unit: lb
    [equipment]
    kg plates: 2 x 20
    barbell: 1 x 45, takes kg plates
    [station Squat]
    works: legs
    needs: barbell
    [client Ann]
    Squat: 85
    """
  expect_refusal(
    file,
    "line 6: 'kg plates' names another unit than the class's; give its name and weights in lb",
  )
}

test "a kettlebell in pounds isn't taken for kilos" with scenarios {
  file = "[equipment]\nmat: 1\nKettlebell (LBS): 1 x 35\n"
    + "[station Squat]\nworks: legs\nneeds: Kettlebell (LBS)\n[client Ann]\nSquat: 35\n"
  expect_refusal(
    file,
    "line 6: 'Kettlebell (LBS)' names another unit than the class's; give its name and weights in kg",
  )
}

test "a name may have the class's own unit, or any unit if it has only a count" with scenarios {
  file = """
    [equipment]
    kilo plates: 2 x 10
    compound bar: 1 x 20, takes kilo plates
    10 lb vest: 1
    [station Squat]
    works: legs
    needs: compound bar, 10 lb vest
    [client Ann]
    Squat: 40
    """
  plan = """
    Monday: 1 client, 1 station, 1 lap

    STATIONS
      Station  Exercise  Works  Starts here
      1        Squat     legs   Ann

    SET-UP
      Station 1: 20 kg compound bar with 10 kilo on each side, 10 lb vest

    CHANGES
      None

    CARD FOR Ann
      Round  Station  Exercise  Load   Equipment
      1      1        Squat     40 kg  20 kg compound bar with 10 kilo on each side, 10 lb vest
    """
  expect_plan(file, plan)
}

// ---- What an exercise needs ----

test "two clients aren't each given half of the one pair of dumbbells" with scenarios {
  file = """
    [equipment]
    dumbbells: 2 x 6
    [station Curl]
    works: arms
    needs: dumbbells
    [station Press]
    works: shoulders
    needs: dumbbells
    [client Ann]
    Curl: 6
    Press: 6
    [client Ben]
    Curl: 6
    Press: 6
    """
  expect_refusal(
    file,
    "line 8: 'dumbbells' needs a count, as in '2 x dumbbells' or '1 x dumbbells'",
  )
}

test "a plural with no count is refused in capitals, and in an alternative" with scenarios {
  file = "[equipment]\ncone: 8\nmat: 1\n[station Wall sit]\nworks: legs\n"
    + "[exercise Shuttle run]\nworks: legs\nneeds: mat, CONES\n[client Ann]\n"
  expect_refusal(file, "line 11: 'CONES' needs a count, as in '2 x CONES' or '1 x CONES'")
}

// Each is the equipment, what the one station needs, Ann's load, and the end of her card's row.
const plain_needs: List<(Text, Text, Text, Text)> = [
  ("dumbbells: 2 x 6", "2 x dumbbells", "Row: 6", "6 kg each  2 x 6 kg dumbbells"),
  ("dumbbells: 2 x 6\nrings: 1", "dumbbell, 1 x rings", "Row: 6", "6 kg  6 kg dumbbells, rings"),
  (
    "leg press: 1\nvibration plate: 1",
    "leg press, vibration plate",
    "",
    "-     leg press, vibration plate",
  ),
]

test "names that can only be read one way are planned as they're written" with scenarios {
  (equipment, needs, load, row) = plain_needs[each(0..plain_needs.size)]
  file = "[equipment]\n{equipment}\n[station Row]\nworks: arms\nneeds: {needs}\n"
    + "[client Ann]\n{load}\n"
  with_tool(() => {
    result = run_monday(file)
    expect result.exit_code == 0 and result.stdout.ends_with("  1      1        Row       {row}\n")
  })
}

// ---- Kinds of plates ----

const bumper_squats = """
  [equipment]
  bumper plates: 2 x 20, 2 x 10
  plates: 2 x 2.5
  barbell: 1 x 20, takes plates
  [station Squat]
  works: legs
  needs: barbell
  [client Ann]
  Squat: 65
  """

test "bumper plates aren't left in the pile while Ann squats 25 kg of her 65" with scenarios {
  expect_refusal(
    bumper_squats,
    "line 5: no bar takes 'bumper plates'; add 'takes bumper plates' to a bar's line",
  )
}

test "bumper plates that are listed as plain plates make Ann's whole load" with scenarios {
  file = bumper_squats.replace("bumper plates: 2 x 20, 2 x 10\nplates:", "Plates: 2 x 20, 2 x 10,")
  with_tool(() => {
    expect run_monday(file).stdout
      .ends_with("Squat     65 kg  20 kg barbell with 20 + 2.5 on each side\n")
  })
}

test "a kind that nothing uses is refused even if no exercise needs a bar" with scenarios {
  file = "[equipment]\nplates: 2 x 10\nMicroPlate: 2 x 0.5\n"
    + "[station Sit]\nworks: legs\n[client Ann]\n"
  expect_refusal(file, "line 6: no bar takes 'MicroPlate'; add 'takes MicroPlate' to a bar's line")
}

test "a bar that takes an unlisted kind is refused" with scenarios {
  file = """
    [equipment]
    bumper plates: 2 x 20
    barbell: 1 x 20, takes bumper plates
    handle: 2 x 2, takes small plates
    [station Squat]
    works: legs
    needs: barbell
    [client Ann]
    Squat: 60
    """
  expect_refusal(file, "line 7: 'small plates' isn't a kind of plate in [equipment]")
}

test "a bar is only loaded with the kinds that it takes" with scenarios {
  file = """
    [equipment]
    bumper plates: 2 x 20
    plates: 2 x 2.5
    small plates: 4 x 5
    barbell: 1 x 20, takes bumper plates, takes plates
    handle: 2 x 2, takes small plates
    [station Squat]
    works: legs
    needs: barbell
    [client Ann]
    Squat: 75
    """
  plan = """
    Monday: 1 client, 1 station, 1 lap

    STATIONS
      Station  Exercise  Works  Starts here
      1        Squat     legs   Ann

    NOTES
      Ann, round 1: Squat is light, at 65 kg (no weight is nearer)

    SET-UP
      Station 1: 20 kg barbell with 20 bumper + 2.5 on each side

    CHANGES
      None

    CARD FOR Ann
      Round  Station  Exercise  Load            Equipment
      1      1        Squat     65 kg (set 75)  20 kg barbell with 20 bumper + 2.5 on each side
    """
  expect_plan(file, plan)
}

test "kinds are separate stock, and equal weights sit in the order of their lines" with scenarios {
  file = """
    [equipment]
    barbell: 1 x 20, takes plates, TAKES BUMPER PLATE
    Bumper plates: 2 x 10, 1 x 5
    plates: 2 x 15, 2 x 10, 1 x 5
    [station Squat]
    works: legs
    needs: barbell
    [client Ann]
    Squat: 100
    """
  plan = """
    Monday: 1 client, 1 station, 1 lap

    STATIONS
      Station  Exercise  Works  Starts here
      1        Squat     legs   Ann

    SET-UP
      Station 1: 20 kg barbell with 15 + 10 Bumper + 10 on each side

    CHANGES
      None

    CARD FOR Ann
      Round  Station  Exercise  Load             Equipment
      1      1        Squat     90 kg (set 100)  20 kg barbell with 15 + 10 Bumper + 10 on each side
    """
  expect_plan(file, plan)
}

test "a named kind can be held by hand" with scenarios {
  file = """
    [equipment]
    plates: 2 x 11
    bumper plates: 1 x 10, 1 x 5
    [station Twist]
    works: core
    needs: bumper plate
    [client Ann]
    Twist: 11
    """
  plan = """
    Monday: 1 client, 1 station, 1 lap

    STATIONS
      Station  Exercise  Works  Starts here
      1        Twist     core   Ann

    SET-UP
      Station 1: 10 kg bumper plate

    CHANGES
      None

    CARD FOR Ann
      Round  Station  Exercise  Load            Equipment
      1      1        Twist     10 kg (set 11)  10 kg bumper plate
    """
  expect_plan(file, plan)
}

// ---- Loads and changes ----

test "a load is rounded down to what a sleeve holds" with scenarios {
  file = """
    [equipment]
    plates: 4 x 10, 4 x 5, 4 x 2.5, 4 x 1.25
    handle: 2 x 2, takes plates, 2 a side, none over 5
    [station Row]
    works: back
    needs: 2 x handle
    [client Ann]
    Row: 22
    """
  plan = """
    Monday: 1 client, 1 station, 1 lap

    STATIONS
      Station  Exercise  Works  Starts here
      1        Row       back   Ann

    NOTES
      Ann, round 1: Row is light, at 17 kg (no weight is nearer)

    SET-UP
      Station 1: 2 kg handle #1 with 5 + 2.5 on each side, 2 kg handle #2 with 5 + 2.5 on each side

    CHANGES
      None

    CARD FOR Ann
      Round  Station  Exercise  Load                 Equipment
      1      1        Row       17 kg each (set 22)  2 kg handle #1 with 5 + 2.5 on each side, 2 kg handle #2 with 5 + 2.5 on each side
    """
  expect_plan(file, plan)
}

test "a sleeve that's much too short leads to an alternative" with scenarios {
  file = """
    [equipment]
    plates: 8 x 5
    handle: 2 x 2, 1 a side, takes plates
    [station Bench]
    works: chest
    needs: 2 x handle
    [exercise Push-up]
    works: chest
    [client Ann]
    Bench: 22
    """
  plan = """
    Monday: 1 client, 1 station, 1 lap

    STATIONS
      Station  Exercise  Works  Starts here
      1        Bench     chest  Ann

    NOTES
      Ann, round 1: Push-up in place of Bench (the weights are much too light)

    SET-UP
      Station 1: nothing

    CHANGES
      None

    CARD FOR Ann
      Round  Station  Exercise  Load  Equipment
      1      1        Push-up   -     -
    """
  expect_plan(file, plan)
}

test "two clients get the one split of the plates that suits them both" with scenarios {
  file = """
    [equipment]
    plates: 2 x 20, 2 x 15, 2 x 10, 2 x 5, 2 x 2.5, 2 x 1.25
    micro plates: 2 x 0.5, 2 x 0.25
    barbell: 2 x 20, takes plates, takes micro plates
    [station Squat]
    works: legs
    needs: barbell
    [client Ann]
    Squat: 112.5
    [client Ben]
    Squat: 52.5
    """
  plan = """
    Monday: 2 clients, 1 station, 1 lap

    STATIONS
      Station  Exercise  Works  Starts here
      1        Squat     legs   Ann, Ben

    SET-UP
      Station 1: 20 kg barbell #1 with 20 + 15 + 5 + 0.5 micro + 0.25 micro on each side, 20 kg barbell #2 with 10 + 2.5 + 1.25 on each side

    CHANGES
      None

    CARD FOR Ann
      Round  Station  Exercise  Load                  Equipment
      1      1        Squat     101.5 kg (set 112.5)  20 kg barbell #1 with 20 + 15 + 5 + 0.5 micro + 0.25 micro on each side

    CARD FOR Ben
      Round  Station  Exercise  Load                Equipment
      1      1        Squat     47.5 kg (set 52.5)  20 kg barbell #2 with 10 + 2.5 + 1.25 on each side
    """
  expect_plan(file, plan)
}

test "to change an inner plate, those outside it come off and go back on" with scenarios {
  file = """
    leeway: 0%
    laps: 2
    [equipment]
    plates: 2 x 20, 2 x 10, 2 x 5, 2 x 2.5
    barbell: 1 x 20, takes plates
    [station Squat]
    works: legs
    needs: barbell
    [station Row]
    works: back
    needs: barbell
    [client Ann]
    Squat: 85
    Row: 75
    """
  plan = """
    Monday: 1 client, 2 stations, 2 laps

    STATIONS
      Station  Exercise  Works  Starts here
      1        Squat     legs   Ann
      2        Row       back   -

    SET-UP
      Station 1: 20 kg barbell with 20 + 10 + 2.5 on each side
      Station 2: nothing

    CHANGES
      Before round 2:
        Take 2.5 + 10 off each side of 20 kg barbell at station 1
        Carry 20 kg barbell from station 1 to station 2
        Put 5 + 2.5 on each side of 20 kg barbell at station 2
      Before the next lap:
        Take 2.5 + 5 off each side of 20 kg barbell at station 2
        Carry 20 kg barbell from station 2 to station 1
        Put 10 + 2.5 on each side of 20 kg barbell at station 1

    CARD FOR Ann
      Round  Station  Exercise  Load   Equipment
      1      1        Squat     85 kg  20 kg barbell with 20 + 10 + 2.5 on each side
      2      2        Row       75 kg  20 kg barbell with 20 + 5 + 2.5 on each side
      Go around 2 times.
    """
  expect_plan(file, plan)
}

test "a plate that would have to come off anyway isn't chosen to save a change" with scenarios {
  file = """
    leeway: 0%
    [equipment]
    plates: 2 x 10, 2 x 5, 4 x 2.5
    barbell: 1 x 20, takes plates
    [station Row]
    works: back
    needs: barbell
    [station Squat]
    works: legs
    needs: barbell
    [client Ann]
    Row: 30
    Squat: 60
    """
  plan = """
    Monday: 1 client, 2 stations, 1 lap

    STATIONS
      Station  Exercise  Works  Starts here
      1        Row       back   Ann
      2        Squat     legs   -

    SET-UP
      Station 1: 20 kg barbell with 5 on each side
      Station 2: nothing

    CHANGES
      Before round 2:
        Take 5 off each side of 20 kg barbell at station 1
        Carry 20 kg barbell from station 1 to station 2
        Put 10 + 5 + 2.5 + 2.5 on each side of 20 kg barbell at station 2

    CARD FOR Ann
      Round  Station  Exercise  Load   Equipment
      1      1        Row       30 kg  20 kg barbell with 5 on each side
      2      2        Squat     60 kg  20 kg barbell with 10 + 5 + 2.5 + 2.5 on each side
    """
  expect_plan(file, plan)
}

test "the one pair of dumbbells is carried on, and back for the next lap" with scenarios {
  file = """
    laps: 2
    [equipment]
    dumbbell: 2 x 8
    [station Lunge]
    works: legs
    needs: 2 x dumbbell
    [station Row]
    works: back
    needs: 2 x dumbbell
    [client Ann]
    Lunge: 8
    Row: 8
    """
  plan = """
    Monday: 1 client, 2 stations, 2 laps

    STATIONS
      Station  Exercise  Works  Starts here
      1        Lunge     legs   Ann
      2        Row       back   -

    SET-UP
      Station 1: 2 x 8 kg dumbbell
      Station 2: nothing

    CHANGES
      Before round 2:
        Carry 2 x 8 kg dumbbell from station 1 to station 2
      Before the next lap:
        Carry 2 x 8 kg dumbbell from station 2 to station 1

    CARD FOR Ann
      Round  Station  Exercise  Load       Equipment
      1      1        Lunge     8 kg each  2 x 8 kg dumbbell
      2      2        Row       8 kg each  2 x 8 kg dumbbell
      Go around 2 times.
    """
  expect_plan(file, plan)
}

// ---- Rests, alternatives and light loads ----

test "one of two clients rests when there's only one bike" with scenarios {
  file = """
    [equipment]
    bike: 1
    [station Bike]
    works: legs
    needs: bike
    [client Ann]
    [client Ben]
    """
  plan = """
    Monday: 2 clients, 1 station, 1 lap

    STATIONS
      Station  Exercise  Works  Starts here
      1        Bike      legs   Ann, Ben

    NOTES
      Ben, round 1: REST in place of Bike (the equipment is in use)

    SET-UP
      Station 1: bike

    CHANGES
      None

    CARD FOR Ann
      Round  Station  Exercise  Load  Equipment
      1      1        Bike      -     bike

    CARD FOR Ben
      Round  Station  Exercise  Load  Equipment
      1      1        Rest
    """
  expect_plan(file, plan)
}

test "a client with no load, or one below the bar's weight, gets an alternative" with scenarios {
  file = """
    [equipment]
    plates: 2 x 10
    barbell: 1 x 20, takes plates
    [station Squat]
    works: legs
    needs: barbell
    [exercise Hops]
    works: legs
    movements: jumping
    [exercise Lunge]
    works: legs
    [client Ann]
    [client Ben]
    avoid: jumping
    Squat: 15
    """
  plan = """
    Monday: 2 clients, 1 station, 1 lap

    STATIONS
      Station  Exercise  Works  Starts here
      1        Squat     legs   Ann, Ben

    NOTES
      Ann, round 1: Hops in place of Squat (no load is set)
      Ben, round 1: Lunge in place of Squat (no equipment suits)

    SET-UP
      Station 1: nothing

    CHANGES
      None

    CARD FOR Ann
      Round  Station  Exercise  Load  Equipment
      1      1        Hops      -     -

    CARD FOR Ben
      Round  Station  Exercise  Load  Equipment
      1      1        Lunge     -     -
    """
  expect_plan(file, plan)
}

test "a load at the edge of the leeway has no note, and one just past it does" with scenarios {
  file = """
    unit: lb
    leeway: 5%
    [equipment]
    sandbag: 2 x 95
    [station Squat]
    works: legs
    needs: sandbag
    [client Ann]
    Squat: 100 lb
    [client Ben]
    Squat: 100.5
    """
  plan = """
    Monday: 2 clients, 1 station, 1 lap

    STATIONS
      Station  Exercise  Works  Starts here
      1        Squat     legs   Ann, Ben

    NOTES
      Ben, round 1: Squat is light, at 95 lb (no weight is nearer)

    SET-UP
      Station 1: 2 x 95 lb sandbag

    CHANGES
      None

    CARD FOR Ann
      Round  Station  Exercise  Load             Equipment
      1      1        Squat     95 lb (set 100)  95 lb sandbag

    CARD FOR Ben
      Round  Station  Exercise  Load               Equipment
      1      1        Squat     95 lb (set 100.5)  95 lb sandbag
    """
  expect_plan(file, plan)
}

// ---- The finisher ----

const light_kit = "[equipment]\nkettlebell: 1 x 12, 1 x 16\nmat: 2"

test "a class of one station may end with a finisher" with scenarios {
  file = """
    finisher: Burpees
    {light_kit}
    [station Row]
    works: back
    needs: kettlebell
    [exercise Burpees]
    works: legs
    movements: jumping
    [client Ann]
    Row: 12
    """
  plan = """
    Monday: 1 client, 1 station, 1 lap, then Burpees

    STATIONS
      Station  Exercise  Works  Starts here
      1        Row       back   Ann

    SET-UP
      Station 1: 12 kg kettlebell

    CHANGES
      None

    CARD FOR Ann
      Round  Station  Exercise  Load   Equipment
      1      1        Row       12 kg  12 kg kettlebell
      Finish with Burpees.
    """
  expect_plan(file, plan)
}

test "the finisher comes once, after the last lap" with scenarios {
  file = """
    laps: 2
    finisher: Burpees, Push-up
    {light_kit}
    [station Row]
    works: back
    needs: kettlebell
    [station Plank]
    works: core
    needs: mat
    [exercise Burpees]
    works: legs
    movements: jumping
    [exercise Push-up]
    works: chest
    movements: kneeling
    [client Ann]
    Row: 12
    """
  plan = """
    Monday: 1 client, 2 stations, 2 laps, then Burpees

    STATIONS
      Station  Exercise  Works  Starts here
      1        Row       back   Ann
      2        Plank     core   -

    SET-UP
      Station 1: 12 kg kettlebell
      Station 2: mat

    CHANGES
      Before round 2: nothing
      Before the next lap: nothing

    CARD FOR Ann
      Round  Station  Exercise  Load   Equipment
      1      1        Row       12 kg  12 kg kettlebell
      2      2        Plank     -      mat
      Go around 2 times.
      Finish with Burpees.
    """
  expect_plan(file, plan)
}

test "each client gets the first finisher that they can, named as in its heading" with scenarios {
  file = """
    finisher: BURPEES, push-up, Hollow Hold
    {light_kit}
    [station Superman]
    works: back
    [exercise Burpees]
    works: legs
    movements: jumping
    [exercise Push-up]
    works: chest
    movements: kneeling
    [exercise Hollow hold]
    works: core
    [client Ann]
    avoid: jumping
    [client Ben]
    avoid: kneeling
    [client Cleo]
    avoid: Burpees, kneeling
    """
  plan = """
    Monday: 3 clients, 1 station, 1 lap, then Burpees

    STATIONS
      Station  Exercise  Works  Starts here
      1        Superman  back   Ann, Ben, Cleo

    NOTES
      Ann, finisher: Push-up in place of Burpees (avoids jumping)
      Cleo, finisher: Hollow hold in place of Burpees (avoids Burpees)

    SET-UP
      Station 1: nothing

    CHANGES
      None

    CARD FOR Ann
      Round  Station  Exercise  Load  Equipment
      1      1        Superman  -     -
      Finish with Push-up.

    CARD FOR Ben
      Round  Station  Exercise  Load  Equipment
      1      1        Superman  -     -
      Finish with Burpees.

    CARD FOR Cleo
      Round  Station  Exercise  Load  Equipment
      1      1        Superman  -     -
      Finish with Hollow hold.
    """
  expect_plan(file, plan)
}

test "a client who can do no finisher rests, and that's their last note" with scenarios {
  file = """
    finisher: Burpees, Push-up
    {light_kit}
    [station Row]
    works: back
    needs: kettlebell
    [exercise Burpees]
    works: legs
    movements: jumping
    [exercise Push-up]
    works: chest
    movements: kneeling
    [client Ann]
    avoid: Push-up, jumping
    Row: 14
    [client Ben]
    Row: 20
    """
  plan = """
    Monday: 2 clients, 1 station, 1 lap, then Burpees

    STATIONS
      Station  Exercise  Works  Starts here
      1        Row       back   Ann, Ben

    NOTES
      Ann, round 1: Row is light, at 12 kg (no weight is nearer)
      Ann, finisher: REST in place of Burpees (avoids jumping)
      Ben, round 1: Row is light, at 16 kg (no weight is nearer)

    SET-UP
      Station 1: 16 kg kettlebell, 12 kg kettlebell

    CHANGES
      None

    CARD FOR Ann
      Round  Station  Exercise  Load            Equipment
      1      1        Row       12 kg (set 14)  12 kg kettlebell
      Finish with a rest.

    CARD FOR Ben
      Round  Station  Exercise  Load            Equipment
      1      1        Row       16 kg (set 20)  16 kg kettlebell
      Finish with Burpees.
    """
  expect_plan(file, plan)
}

test "a station's alternatives don't stand in for it as a finisher" with scenarios {
  file = """
    finisher: Star jumps
    {light_kit}
    [station Star jumps]
    works: legs
    movements: jumping
    alternatives: Wall sit
    [station Row]
    works: back
    needs: kettlebell
    [exercise Wall sit]
    works: legs
    [client Ann]
    avoid: jumping
    Row: 16
    """
  plan = """
    Monday: 1 client, 2 stations, 1 lap, then Star jumps

    STATIONS
      Station  Exercise    Works  Starts here
      1        Star jumps  legs   Ann
      2        Row         back   -

    NOTES
      Ann, round 1: Wall sit in place of Star jumps (avoids jumping)
      Ann, finisher: REST in place of Star jumps (avoids jumping)

    SET-UP
      Station 1: nothing
      Station 2: 16 kg kettlebell

    CHANGES
      Before round 2: nothing

    CARD FOR Ann
      Round  Station  Exercise  Load   Equipment
      1      1        Wall sit  -      -
      2      2        Row       16 kg  16 kg kettlebell
      Finish with a rest.
    """
  expect_plan(file, plan)
}

test "an empty finisher line adds nothing" with scenarios {
  file = """
    finisher:
    {light_kit}
    [station Row]
    works: back
    needs: kettlebell
    [exercise Burpees]
    works: legs
    movements: jumping
    [client Ann]
    Row: 12
    """
  plan = """
    Monday: 1 client, 1 station, 1 lap

    STATIONS
      Station  Exercise  Works  Starts here
      1        Row       back   Ann

    SET-UP
      Station 1: 12 kg kettlebell

    CHANGES
      None

    CARD FOR Ann
      Round  Station  Exercise  Load   Equipment
      1      1        Row       12 kg  12 kg kettlebell
    """
  expect_plan(file, plan)
}

test "a finisher that needs equipment, or is misspelled, gets no plan" with scenarios {
  (names, message) = each(
    ("Burpees, Plank", "'Plank' needs equipment, so it can't be a finisher"),
    ("Burpies", "'Burpies' isn't a station or an exercise"),
  )
  file = """
    finisher: {names}
    {light_kit}
    [station Row]
    works: back
    needs: kettlebell
    [exercise Burpees]
    works: legs
    movements: jumping
    [exercise Plank]
    works: core
    needs: mat
    [client Ann]
    Row: 12
    """
  expect_refusal(file, "line 4: {message}")
}
