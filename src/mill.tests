import sim
import ./appraisal { Survey }
import ./cutting { Conditions, KerfCm }
import ./reading
import ./samples { Variety, any_costs, any_pattern, any_prices, any_tree_file, tapers }

test "the lots are those of exact cutting, and add up to the stand" (
  kerf_cm: KerfCm,
  are_alike: Bool,
) {
  (diameters, bends) = if are_alike { (4, 3) } else { (300, 40) }
  text = any_tree_file(Variety {
    most_trees: 70,
    thinnest_mm: 50 + Sim.below(300),
    diameters,
    shortest_cm: 200,
    measured_one_in: 2,
    bends,
  })

  (price_list, costs) = (any_prices(300_000), any_costs(200_000))
  survey = Survey {
    stand: reading.parse(text, bytes_each: sim.one_of([300, 10_000])),
    patterns: [any_pattern(), any_pattern()],
    conditions: Conditions { taper: sim.one_of(tapers), price_list, stump_cm: 20, kerf_cm, costs },
  }

  appraised = survey.appraise(2)
  logs = survey.stand.trees().flat_map(tree => {
    survey.cut(tree, appraised.plan).logs.map(log => (log, tree.height_source is :estimated))
  })

  by_class = logs.group_by(((log, _)) => (log.length_cm, log.class.diameter_cm))
  expected = by_class.map((class, alike) => Lot {
    length_cm: class.0,
    class_cm: class.1,
    logs: alike.size,
    estimated_logs: alike.count(pair => pair.1),
    volume: Volume.units(alike.sum(pair => pair.0.sale.volume.units)),
    sales: Money.units(alike.sum(pair => pair.0.sale.price.units)),
  })

  lots = offer(survey.stand, appraised.saw, appraised.estimates_cm, trees_per_cell: 1).lots
  expect lots == expected.sorted_by(lot => (lot.length_cm, lot.class_cm))
  expect lots.sum(lot => lot.volume) == appraised.proceeds.stand.account.volume
  expect lots.sum(lot => lot.sales) == appraised.proceeds.stand.account.sales
}
