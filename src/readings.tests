import random
import ./model { Draw, ModelDie, ModelLot, WaferName }

test "a die's last reading counts, wherever the earlier one is" (
  draw: Draw,
  pick: u8,
  bin: model.Bin,
) {
  var lot = ModelLot { ..Draw { ..draw, reprobes: [] }.lot(), cut: 0 }
  at = Int(pick) % lot.readings.size
  again = ModelDie { ..lot.readings[at], bin }
  probed_again = ModelLot { ..lot, readings: lot.readings + [again] }
  lot.readings[at] = again
  expect read_model(probed_again) == read_model(lot)
}

test "a map that's sent twice adds no dies" {
  expect reason([one_die, one_die]) == "map.csv: it adds no dies, as other maps list them all"
}

// Maps of up to four rows on eight dies, most of which pass, so that they often overlap and agree.
fn crowded_map(edit rng: random.Rng) -> List<ModelDie> {
  List.filled_by(1 + rng.below(4), _ => ModelDie {
    wafer: WaferName.all[rng.below(2)],
    x: rng.below(2),
    y: rng.below(2),
    bin: if rng.below(3) == 0 { model.Bin.all[rng.below(4)] } else { :passing },
  })
}

test "maps that share dies are rejected just if their order matters or one adds no dies" (
  seed: u32,
) {
  var rng = random.new(seed)
  (a, b, c) = (crowded_map(edit rng), crowded_map(edit rng), crowded_map(edit rng))
  orders = [[a, b, c], [a, c, b], [b, a, c], [b, c, a], [c, a, b], [c, b, a]]
  dies = model.last_readings(a + b + c)
  order_matters = orders.any(maps => model.last_readings(maps[0] + maps[1] + maps[2]) != dies)
  one_adds_none = orders.any(maps => model.last_readings(maps[0] + maps[1]).size == dies.size)

  for maps in orders {
    texts = maps.map(map => model.map_of(map))
    files = texts.map(text => text[..])
    if order_matters {
      expect reason(files).contains(" disagree on die ")
    } else if one_adds_none {
      expect reason(files) == "map.csv: it adds no dies, as other maps list them all"
    } else {
      expect read_texts(files).wafers.flat_map(wafer => wafer.dies) == dies.map(as_die)
    }
  }
}
