import ./parts { Part }
import ./units { Dimensions }

fn plan_for(length: units.Side, width: units.Side) -> Plan {
  slat = Part { name: "slat", size: Dimensions { length: 405, width: 100 }, value: 75, grain: :any }
  Plan([Part { ..slat, name: "unused" }, slat], 30, Dimensions { length, width })
}

test "the cuts in order, and then the parts" {
  var plan = plan_for(850, 200)
  _ = plan.saw(0, :rip, 100)
  _ = plan.saw(1, :crosscut, 405)
  _ = plan.saw(4, :crosscut, 405)
  plan.keep(3, 1)
  plan.keep(5, 1)
  expect text(plan) == """
    Offcut 85 x 20: 2 parts in 3 cuts, value 1.50

    Step  Cut                 Gives             Leaves
       1  rip A at 10         B (85 x 10)       scrap (85 x 7)
       2  crosscut B at 40.5  slat (40.5 x 10)  C (41.5 x 10)
       3  crosscut C at 40.5  slat (40.5 x 10)  dust

    Make  Part  Value
       2  slat   1.50

    """
}

test "an offcut that's too small, and one that's already a part" {
  var plan = plan_for(405, 100)
  expect text(plan) == "Offcut 40.5 x 10: no part fits, value 0.00\n"

  plan.keep(0, 1)
  expect text(plan)
    == "Offcut 40.5 x 10: 1 part in 0 cuts, value 0.75\n\nMake  Part  Value\n   1  slat   0.75\n"
}

test "labels never run out" {
  expect [0, 25, 26, 27, 701, 702].map(number => label(number))
    == ["A", "Z", "AA", "AB", "ZZ", "AAA"]
}
