// What the trainer owns.

pub type Weight = Decimal(3)

pub type Role =
  | plate   // goes on a bar, or is held by itself
  | bar     // takes plates, as a barbell or an adjustable dumbbell's handle does
  | weight  // has a fixed weight, as a kettlebell does
  | device  // has no weight to speak of, as a bench or a rope does

// What may go on each side of a bar. `kinds` has the positions of plates in `Equipment.gear`.
pub data Sleeve { kinds: List<Size> = [], most_plates: Size? = none, heaviest: Weight? = none }

// A kind of equipment, such as "kettlebell". The name of a kind of plate ends in "plate", and
// that's all of the plain kind's name. Only a bar's sleeve takes anything.
pub data Gear { name: Text, role: Role, sleeve: Sleeve = Sleeve {} }

// One size of one gear, such as the 12 kg kettlebells. `gear` is a position in `Equipment.gear`.
pub data Item { gear: Size, weight: Weight, owned: Size }

// `gear` is in the order of its lines. The plates come first in `items`, in the order that they sit
// on a bar: heaviest first, and equal weights by their lines.
pub data Equipment { gear: List<Gear>, items: List<Item> }

pub fn Equipment.role(self, item: Size) -> Role { @gear[@items[item].gear].role }

pub fn Equipment.sleeve(self, item: Size) -> read Sleeve { @gear[@items[item].gear].sleeve }

pub fn Sleeve.takes(self, plate: Item) -> Bool {
  @kinds.has(plate.gear) and not (@heaviest is some(limit) and plate.weight > limit)
}

pub fn Sleeve.holds(self, plates: Int) -> Bool {
  not (@most_plates is some(most) and plates > most)
}

// Gives "bumper" for bumper plates, and "" for plain ones.
pub fn Gear.plate_kind(self) -> Str { @name.trim_suffix("plate").trim() }

pub fn Equipment.plate_sizes(self) -> Size { @items.count(item => @gear[item.gear].role == :plate) }

// Counts what's owned of each item.
pub fn Equipment.whole_stock(self) -> List<Int> { @items.map(item => Int(item.owned)) }

// Returns a stock that has the weights in `counts`, and every device that's owned.
pub fn Equipment.with_all_devices(self, take counts: List<Int>) -> List<Int> {
  for item, stock in @items {
    if @role(item) == :device { counts[item] = stock.owned }
  }

  counts
}
