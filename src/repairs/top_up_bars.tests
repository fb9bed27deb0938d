import ../class_file { read_class }

// The items are the 5s, the 1s and the handles.
fn curling(plates: Str, limits: Str = "") -> Class {
  read_class("""
    [class]
    muscles: arms
    [equipment]
    plates: {plates}
    handle: 3 x 2, takes plates, {limits}
    [station Curl]
    works: arms
    needs: 2 x handle
    [client Ann]
    Curl: 20
    [client Ben]
    Curl: 16
    """)
}

fn round_of(users: [Size?], side: [Size]) -> Round {
  Round { exercises: [0, 0], pieces: users.map(user => Piece { item: 2, stop: 0, user, side }) }
}

// Ann holds the first two handles, and then Ben holds the last two. Each begins with a 1 a side.
fn two_rounds() -> List<Round> { [round_of([0, 0, none], [1]), round_of([none, 1, 1], [1])] }

// Each is the plates, the handles' limits, and what should end up on each side.
const top_ups: List<(Text, Text, List<Size>)> = [
  ("6 x 5, 30 x 1", "", [0, 1, 1]),
  ("6 x 5, 11 x 1", "", [0, 1]),
  ("5 x 5, 12 x 1", "", [1, 1]),
  ("6 x 5, 30 x 1", "2 a side", [0, 1]),
]

test "handles that have to match all get the same plates, up to their lightest user's load" {
  (plates, limits, side) = top_ups[each(0..top_ups.size)]
  class = curling(plates, limits)
  var rounds = two_rounds()
  top_up_bars(class, edit rounds)
  expect rounds == [round_of([0, 0, none], side), round_of([none, 1, 1], side)]
}

test "none of them gets any if one is changed" {
  var rounds = two_rounds()
  rounds[1].pieces[0].side = []
  before = copy rounds
  top_up_bars(curling("6 x 5, 30 x 1"), edit rounds)
  expect rounds == before
}
