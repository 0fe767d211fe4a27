import random
import ../diary { Settings, code_diary }
import ../diary_helpers { first_codebook, phrasebook }
import ../survey_model { drawn_day, known, unknown }

test "the tempogram and the census of any survey count every diary once in each slot" (
  seed: u32,
  settings: Settings,
) {
  var rng = random.new(seed)
  drawn =
    List.filled_by(rng.below(5), _ => drawn_day(edit rng, "", known.map(it => it.code), settings))
  days = drawn.map(day => code_diary(day.account.text, phrasebook, settings).day)
  stack = layers(days, first_codebook.activities.size)
  sizes = stack.map(layer => layer.counts.sum())
  expect sizes == sizes.sorted().reversed() and not sizes.has(0)

  for slot in 0..144 {
    codes = drawn.map(day => day.slots[slot].main)
    var floor = 0
    for layer in stack {
      expect layer.floors[slot] == floor
      expect layer.counts[slot]
        == codes.count(code => code == first_codebook.code_of(layer.activity))
      floor += layer.counts[slot]
    }

    expect floor == codes.count(code => code != unknown)

    counted = census(days, slot)
    counts = counted.map(((_, count)) => count)
    expect counts == counts.sorted().reversed()
    expect counted
        .flat_map(((activity, count)) => List.filled(count, first_codebook.code_of(activity)))
        .sorted()
      == codes.sorted()
  }
}
