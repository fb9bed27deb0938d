import ../testing/planning { notes_of, pairs_moved, planned }
import /test/saturdays { shuffled }

test "owning micro plates doesn't push a load below the leeway" {
  file = """
    [class]
    muscles: legs, back
    [equipment]
    plates: 2 x 20, 2 x 15, 2 x 10, 2 x 5, 2 x 2.5, 2 x 1.25
    micro plates: 2 x 0.5, 2 x 0.25
    barbell: 2 x 20, takes plates, takes micro plates
    [station Squat]
    works: legs
    needs: barbell
    [station Row]
    works: back
    needs: barbell
    [client Ann]
    Squat: 80
    Row: 80
    [client Ben]
    Squat: 80
    Row: 80
    """
  approved = planned(shuffled("{file}\n", each(0..8)))
  expect notes_of(approved) == []
  expect pairs_moved(approved) == 0
}
