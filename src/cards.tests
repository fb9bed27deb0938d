import ./class_file { read_class }
import ./planner { arrange }

const file = """
  [class]
  laps: 2
  unit: lb
  muscles: legs, arms, core, back
  [equipment]
  plates: 2 x 25, 4 x 2.5
  barbell: 1 x 45, takes plates
  handle: 2 x 5, takes plates
  bench: 1
  [station Box squat]
  works: legs
  needs: barbell, bench
  [station Curl]
  works: arms
  needs: 2 x handles
  [station Plank]
  works: core
  [station Superman]
  works: back
  [client Ann]
  avoid: Superman
  Box squat: 97.5
  Curl: 10
  """

test "a card has each round's station, exercise, load and equipment" {
  expect card(arrange(read_class(file), 0), 0).lines() == [
    "CARD FOR Ann",
    "  Round  Station  Exercise   Load              Equipment",
    "  1      1        Box squat  95 lb (set 97.5)  45 lb barbell with 25 on each side, bench",
    "  2      2        Curl       10 lb each        5 lb handle #1 with 2.5 on each side, 5 lb handle #2 with 2.5 on each side",
    "  3      3        Plank      -                 -",
    "  4      4        Rest",
    "  Go around 2 times.",
  ]
}
