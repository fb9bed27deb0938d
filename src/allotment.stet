// Allots one round's equipment with the least compromise. In `deal`, the clients choose in turn,
// so one may take plates that they could do without, and that a later one can't.
import ./equipment { Equipment }
import ./menu { Task }
import ./rotation { Choices, Draft }

// There can be exponentially many ways, so a hard round gets the best of those that were tried.
const max_disputes = 300

// Setting a round up and remembering it takes about as much work as this many disputes.
const work_per_round = 8

// `picks` has a position in each client's menu. `excess` is the compromise beyond that of their
// first choices.
data Allotment { picks: List<Size>, excess: Int }

data Option { pick: Size, task: read Task, excess: Int }

fn Option.takes(self, item: Size) -> Int {
  @task.uses.sum(use => if use.item == item { use.count } else { 0 })
}

// `options` has what each client may still be given, best first. `spare` is what would be left if
// they all had the first of those, and is negative for an item that's in dispute.
data Bargaining { options: List<List<Option>>, spare: List<Int>, best: Allotment?, disputes: Int }

// Returns the options that the client had before.
fn Bargaining.offer(edit self, client: Size, take options: List<Option>) -> List<Option> {
  @options[client][0].task.return_to(edit @spare)
  options[0].task.take_from(edit @spare)
  replace(edit @options[client], options)
}

fn Bargaining.would_improve(self, excess: Int) -> Bool {
  best = @best else return true
  excess < best.excess
}

// `loss` is the least that it would add to the excess for the client to take fewer than `wanted`.
data Rival { client: Size, wanted: Int, loss: Int }

// Returns the clients who could do with less of the item, those who'd lose least first.
fn Bargaining.rivals(self, item: Size) -> List<Rival> {
  var rivals = List<Rival>()
  for client, options in @options {
    wanted = options[0].takes(item)
    if wanted == 0 { continue }
    next = options.first_where(option => option.takes(item) < wanted) else continue
    rivals.push(Rival { client, wanted, loss: next.excess - options[0].excess })
  }

  rivals.sort_by(rival => rival.loss)
  rivals
}

// When an item is in dispute, somebody has to take less of it, so this tries each rival in turn.
// Those before them then keep what they wanted, so that no way is tried twice.
fn Bargaining.settle(edit self) {
  excess = @options.sum(options => options[0].excess)
  item = @spare.find_where(count => count < 0) else {
    @best = Allotment { picks: @options.map(options => options[0].pick), excess }
    return
  }

  @disputes += 1
  var narrowed = List<(Size, List<Option>)>()
  for rival in @rivals(item) {
    if @disputes > max_disputes or not @would_improve(excess + rival.loss) { break }
    fewer = @options[rival.client].filter(option => option.takes(item) < rival.wanted)
    all = @offer(rival.client, fewer)
    @settle()
    _ = @offer(rival.client, all.filter(option => option.takes(item) >= rival.wanted))
    narrowed.push((rival.client, all))
  }

  for (client, all) in take narrowed { _ = @offer(client, all) }
}

// `stations` has each client's station. Returns none if the round was too hard to allot at all,
// and either way how many disputes it tried to settle. Muscles are left to `deal`.
fn best_allotment(equipment: Equipment, choices: Choices, stations: [Size]) -> (Allotment?, Int) {
  var options = List<List<Option>>(), spare = equipment.whole_stock()
  for client, station in stations {
    menu = choices.menus[client][station]
    menu[0].take_from(edit spare)
    options.push(List.filled_by(menu.size, pick => Option {
      pick,
      task: menu[pick],
      excess: menu[pick].compromise - menu[0].compromise,
    }))
  }

  var bargaining = Bargaining { options, spare, best: none, disputes: 0 }
  bargaining.settle()
  (bargaining.best, bargaining.disputes)
}

// The rounds that have been allotted, by their clients' stations. A search meets each many times.
pub type Allotments { known: Map<List<Size>, Allotment?>, pub readonly work: Int }

pub fn Allotments.new() -> Allotments { Allotments { known: Map(), work: 0 } }

// Has everyone wish for their allotment of each round. Returns false, with only some of the wishes
// set, if a round can't be allotted or the excess would come to more than `max_excess`.
pub fn Allotments.grant(
  edit self,
  equipment: Equipment,
  choices: Choices,
  edit draft: Draft,
  max_excess: F64,
) -> Bool {
  var excess = 0
  for round in 0..draft.order.size {
    stations = List.filled_by(draft.starts.size, client => draft.station(client, round))
    known = @known.get_or_insert_by(stations, () => {
      (found, disputes) = best_allotment(equipment, choices, stations)
      @work += work_per_round + disputes
      found
    })

    allotment = known else return false
    excess += allotment.excess
    if F64(excess) > max_excess { return false }
    for client, pick in allotment.picks { draft.wishes[client][stations[client]] = pick }
  }

  true
}
