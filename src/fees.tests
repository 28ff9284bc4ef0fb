import ./costing { Costing, Job, Plan, cost_batch }
import ./report { report }
import ./samples { amount, example }

test "the dry box is charged for its setup and each mix, and rounded once" {
  expect charge_dry_box(DryBox { hourly_rate: 40, setup_minutes: 20 }, [20, 20, 10])
    == DryBoxCharge { minutes: 70, cost: 46.67 }
}

test "a rate is only needed if the dry box is used" {
  expect charge_dry_box(none, [0, 0]) == DryBoxCharge { minutes: 0, cost: 0 }
  expect charge_dry_box(none, [0, 5]) fails :no_dry_box_rate
}

test "a setup that isn't needed is neither charged nor refused as too large" {
  dry_box = DryBox { hourly_rate: 40, setup_minutes: each(30, Int.max_value()) }
  expect charge_dry_box(dry_box, []) == DryBoxCharge { minutes: 0, cost: 0 }
  expect charge_dry_box(dry_box, [0, 0]) == DryBoxCharge { minutes: 0, cost: 0 }
}

test "time that doesn't fit is refused" {
  expect charge_dry_box(DryBox { hourly_rate: 1, setup_minutes: 1 }, [
    Int.max_value(),
  ]) fails :too_large("the dry box")
}

test "a test is charged for each sample, and needs a fee" {
  var fees = Map<Text, Money>()
  fees["water"] = 12.50
  expect charge_test(fees, "LP57", "water", 3).cost == 37.50
  expect charge_test(fees, "LP57", "NMR", 3) fails :unknown_test("NMR")
}

const open_bench_plan: [u8] = embed "../test/fixtures/open-bench.json"

// The plan has a dry box, and a recipe that takes time there, which the batch doesn't mix.
test "a batch that's mixed on the open bench isn't charged for the dry box" {
  expect report(cost_batch(json.decode_strict<Plan>(open_bench_plan))) == """
    Project: Zinc cells

    Mix 2 m ZnSO4: 132.294000 g, for 132.294000 g after transfer losses
    Ingredient  From    Purity %     Weigh g
    ZnSO4       ZS-500      99.5   32.456282
    water       W-1          100  100.000000
    Total                         132.456282

    Consumed by the project
    Item                Quantity  Cost
    ZnSO4 (ZS-500)   32.456282 g  4.15
    water (W-1)     100.000000 g  1.20
    Total consumed                5.35

    Nothing to order

    """
}

test "a stock solution's one minute in the dry box is charged with the setup" {
  var plan = example()
  plan.recipes[0].dry_box_minutes = 1
  plan.recipes[1].dry_box_minutes = 0
  plan.batch = [Job { recipe: "LP57 + 2% VC", amount: amount("60 g") }]
  expect report(cost_batch(plan)) == """
    Project: NMC811 additive screen

    Mix LP57: 61.734694 g, for 60.250000 g after transfer losses
    Ingredient  From     Purity %    Weigh g
    LiPF6       PF-4N       99.99   7.815623
    EC          EC-500      99.95  16.184049
    EMC         EMC-100      99.9  37.781679
    Total                          61.781351

    Mix LP57 + 2% VC: 61.479592 g, for 60.000000 g after transfer losses
    Ingredient  From            Purity %    Weigh g
    VC          VC-25               99.5   1.235771
    LP57        stock solution            60.295534
    Total                                 61.531305

    Makeup of LP57 + 2% VC
    Material     wt%  M
    LiPF6     12.406  -
    EC        25.678  -
    EMC       59.916  -
    VC         2.000  -

    Consumed by the project
    Item               Quantity    Cost
    LiPF6 (PF-4N)    7.815623 g   65.65
    EC (EC-500)     16.184049 g    5.83
    EMC (EMC-100)   37.781679 g   28.17
    VC (VC-25)       1.235771 g    6.92
    Dry box              31 min   20.67
    Total consumed               127.24

    New bottles to order
    Product          Needed g  On hand g  Bottles    Each    Cost
    LiPF6 (PF-4N)    7.815623   4.000000        1  210.00  210.00
    EMC (EMC-100)   37.781679  30.180000        1   75.00   75.00
    VC (VC-25)       1.235771   0.000000        1  140.00  140.00
    Total to order                                         425.00

    """
}

test "an empty batch has no minutes in the dry box, and no cost" {
  expect cost_batch(Plan { ..example(), batch: [] }) is Costing {
    dry_box: DryBoxCharge { minutes: 0, cost: 0 },
    consumed_cost: 0,
    order_cost: 0,
    ..,
  }
}
