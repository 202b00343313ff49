// Small generated lots, and what SPEC.md and NOTES.md say of them. This shares no code with the
// server, so that one slip can't be in both.

// In the order that wafers are listed.
pub table WaferName | label: Str {
  upper_2           | "W2"
  lower_3           | "w3"
  upper_10          | "W10"
  upper_11          | "W11"
}

pub table Bin  | number: Int | result: Str | is_bad: Bool {
  passing      | 1           | ""          | false
  failing      | 7           | ""          | true
  made_to_pass | 2           | "pass"      | false
  made_to_fail | 1           | "fail"      | true
}

pub type Coordinate = Int where -2 <= it <= 2
pub data ModelDie { wafer: WaferName, x: Coordinate, y: Coordinate, bin: Bin }

type FewWafers = List<WaferName> where it.size <= 2
pub data ModelStep { scrapped: FewWafers, broken: FewWafers }

type FewDies = List<ModelDie> where it.size <= 30
type FewSteps = List<ModelStep> where it.size <= 3

// Another reading of one of the lot's dies.
data Reprobe { pick: u8, bin: Bin }
type FewReprobes = List<Reprobe> where it.size <= 8

// What a test draws. Random files would nearly all be rejected or flagged, so `lot` tidies it.
pub data Draw {
  first: ModelDie,
  dies: FewDies,
  reprobes: FewReprobes,
  steps: FewSteps,
  cut: u8,
  good: u8,
  failed: u8,
}

pub data ModelRow { wafer: WaferName, good: Int, failed: Int }

// The first `cut` readings are in one map file, and the rest in another. If there are `rows`, final
// test is by wafer, and `good` and `failed` are their sums.
pub data ModelLot {
  readings: List<ModelDie>,
  cut: Int,
  steps: List<ModelStep>,
  good: Int,
  failed: Int,
  starts: Map<WaferName, Int> = Map(),
  rows: List<ModelRow> = [],
}

// Returns a lot that can be lined up. Its final test reports at most one part too many.
pub fn Draw.lot(self) -> ModelLot {
  var dies: List<ModelDie> = [@first]
  for die in @dies {
    if not dies.any(other => other.place() == die.place()) { dies.push(die) }
  }

  mapped = dies.map(die => die.wafer)
  steps = [ModelStep { scrapped: [], broken: [] }] + @steps.map(step => ModelStep {
    scrapped: step.scrapped.filter(name => mapped.has(name)),
    broken: step.broken.filter(name => mapped.has(name)),
  })

  var lot = ModelLot { readings: dies, cut: Int(@cut) % dies.size, steps, good: 0, failed: 0 }
  for Reprobe { pick, bin } in @reprobes { lot.probe_again(Int(pick) % lot.readings.size, bin) }
  lot.good = Int(@good) % (lot.allowed() + 2)
  lot.failed = Int(@failed) % (lot.allowed() + 2 - lot.good)
  lot
}

// Adds a row at the end of the map that has the die.
fn ModelLot.probe_again(edit self, at: Int, bin: Bin) {
  again = ModelDie { ..@readings[at], bin }
  if at >= @cut { return @readings.push(again) }
  @readings.insert(@cut, again)
  @cut += 1
}

// What a test draws to give a lot a start list, a final test by wafer, or both.
pub data Additions { list: DrawnList?, rows: FewRows, may_overflow: Bool }

// `unmapped` has a wafer once for each die that its maps lack.
data DrawnList { unmapped: List<WaferName> where it.size <= 8, has_maps: Bool }
data DrawnRow { wafer: WaferName, good: u8, failed: u8 }
type FewRows = List<DrawnRow> where it.size <= 5

// Returns a lot that can be lined up. Any of its rows reports at most one part too many.
pub fn Draw.lot_with(self, additions: Additions) -> ModelLot {
  var lot = @lot()
  if additions.list is some(list) {
    unmapped = if list.has_maps { list.unmapped } else { [@first.wafer] + list.unmapped }
    if not list.has_maps { lot = ModelLot { ..lot, readings: [], cut: 0, steps: [] } }
    for name in lot.dies().map(die => die.wafer) + unmapped {
      lot.starts.get_or_insert(name, 0) += 1
    }

    for name in unmapped { lot.steps.push(ModelStep { scrapped: [name], broken: [] }) }
    lot.good = Int(@good) % (lot.allowed() + 2)
    lot.failed = Int(@failed) % (lot.allowed() + 2 - lot.good)
  }

  for DrawnRow { wafer, good, failed } in additions.rows {
    if not lot.wafers().has(wafer) or lot.rows.any(row => row.wafer == wafer) { continue }
    bound = lot.allowed_on(wafer) + if additions.may_overflow { 2 } else { 1 }
    passed = Int(good) % bound
    lot.rows.push(ModelRow { wafer, good: passed, failed: Int(failed) % (bound - passed) })
    (lot.good, lot.failed) = (lot.rows.sum(row => row.good), lot.rows.sum(row => row.failed))
  }

  lot
}

fn ModelDie.place(self) -> (WaferName, Int, Int) { (@wafer, @x, @y) }

// A die's last reading counts, and the earlier ones are dropped.
pub fn last_readings(readings: [ModelDie]) -> List<ModelDie> {
  var last = Map<(WaferName, Int, Int), ModelDie>()
  for reading in readings { last[reading.place()] = reading }
  last.values().sorted_by(die => (Int(die.wafer), die.y, die.x))
}

fn ModelLot.dies(self) -> List<ModelDie> { last_readings(@readings) }

// A map with no dies would reject the lot, so there's just one if `cut` is 0.
pub fn ModelLot.maps(self) -> List<Text> {
  if @readings.is_empty() { return [] }
  if @cut == 0 {
    [map_of(@readings)]
  } else {
    [map_of(@readings[..@cut]), map_of(@readings[@cut..])]
  }
}

pub fn map_of(dies: [ModelDie]) -> Text {
  rows = dies.map(die => "{die.wafer.label},{die.x},{die.y},{die.bin.number},{die.bin.result}\n")
  "wafer,x,y,bin,result\n" + rows.join("")
}

pub fn ModelLot.traveler(self) -> Text {
  var text = "step,scrapped,broken\n"
  for at, step in @steps {
    text.add("step {at},{spaced(step.scrapped)},{spaced(step.broken)}\n")
  }

  text
}

fn spaced(names: [WaferName]) -> Text { names.map(name => name.label).join(" ") }

pub fn ModelLot.final_test(self) -> Text {
  if @rows.is_empty() { return "good,failed\n{@good},{@failed}\n" }
  "wafer,good,failed\n" + @rows.map(row => "{row.wafer.label},{row.good},{row.failed}\n").join("")
}

pub fn ModelLot.start_list(self) -> Text? {
  if @starts.is_empty() { return none }
  "wafer,dies\n" + @starts.map((name, dies) => "{name.label},{dies}\n").join("")
}

pub fn ModelLot.wafers(self) -> List<WaferName> { WaferName.all.filter(name => @started(name) > 0) }

pub fn ModelLot.started(self, name: WaferName) -> Int { @starts.get(name) else @dies_on(name).size }

pub fn ModelLot.dies_on(self, name: WaferName) -> List<ModelDie> {
  @dies().filter(die => die.wafer == name)
}

// The step at which the wafer was lost, and the cause.
pub fn ModelLot.loss_of(self, name: WaferName) -> (Text, Text)? {
  at = try @steps.find_where(step => step.scrapped.has(name) or step.broken.has(name))
  ("step {at}", if @steps[at].broken.has(name) { "broken" } else { "scrapped" })
}

// Returns none if the die went to assembly.
pub fn ModelLot.traced_fate(self, die: ModelDie) -> Text? {
  if @loss_of(die.wafer) is not none { return "scrapped" }
  if die.bin.is_bad { "inked" } else { none }
}

pub fn ModelLot.allowed(self) -> Int { @dies().count(die => @traced_fate(die) is none) }

pub fn ModelLot.allowed_on(self, name: WaferName) -> Int {
  @dies_on(name).count(die => @traced_fate(die) is none)
}

pub fn ModelLot.row_of(self, wafer: WaferName) -> ModelRow {
  @rows.first_where(row => row.wafer == wafer) else ModelRow { wafer, good: 0, failed: 0 }
}

pub data ModelFlag { wafer: WaferName?, allowed: Int, good: Int, failed: Int }

pub fn ModelLot.flag(self) -> ModelFlag? {
  var candidates: List<ModelFlag> = [
    ModelFlag { wafer: none, allowed: @allowed(), good: @good, failed: @failed },
  ]
  if not @rows.is_empty() {
    candidates = @wafers().map(wafer => {
      ModelRow { good, failed, .. } = @row_of(wafer)
      ModelFlag { wafer, allowed: @allowed_on(wafer), good, failed }
    })
  }

  candidates.first_where(flag => flag.good + flag.failed > flag.allowed)
}
