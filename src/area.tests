import ./bearing { half_turn }
import ./leg { Leg }
import ./loops { bay, bend, corner_lot, cul_de_sac, loop_of, turned }

fn area_of(text: Str) -> Area { of(loop_of(text)) }

test area_of {
  "N 300, E 400, S 300, W 400"                                    => 120_000
  "N 300, E 400, S 300, W 400.05"                                 => 120_000
  "E 150, N 83, W 150, S 83"                                      => 12_450
  "N 10.05, E 10.1, S 10.05, W 10.1"                              => 101.51  // from exactly 101.505
  "N 10.05, W 10.1, S 10.05, E 10.1"                              => 101.51
  "N 1, E 1.004, S 1, W 1.004"                                    => 1
  "N 0.05, E 0.05, S 0.05, W 0.05"                                => 0
  "N 250000, E 250000, S 250000, W 250000"                        => 62_500_000_000
  "N 400000, E 10000 (left 1000000 10000.042), S 400000, W 10000" => 3_999_916_666.03
  "E 380000 (right 190000 596902.604), W 190000, W 190000"        => 56_705_747_362.70
}

// The same boundary, walked the other way around.
fn backward(legs: [Leg]) -> List<Leg> {
  turned(legs.reversed(), half_turn).map(leg => Leg {
    ..leg,
    curve: leg.curve.map(it => Curve { ..it, turn: if it.turn is :left { :right } else { :left } }),
  })
}

test "a curve adds what bulges out and takes off what bulges in, whichever way it's walked" {
  cases: List<(Text, Area)> = [
    (corner_lot, 12_365.84),
    (corner_lot.replace("right", "left"), 12_009.09),
    (cul_de_sac(50), 17_627.52),
    (bay(50.02), 3_075.79),
    (bend, 2_984.52),
    // Its corners go counterclockwise, though the boundary goes clockwise.
    ("E 100 (right 50 157.08), N 60-0-0 W 57.735, S 60-0-0 W 57.735", 2_483.63),
  ]

  for (text, expected) in cases {
    for degrees in 0..360 { expect of(turned(loop_of(text), degrees * 3600)) == expected }

    // The miss is then left at another corner.
    expect (of(backward(loop_of(text))) - expected).abs() <= 0.02
  }

  expect area_of(cul_de_sac(50.07)) == 17_627.52
}

fn restated(area: Area, unit: AreaUnit, places: Places) -> Figure {
  StatedArea { figure: 1, places, unit }.figure_for(area)
}

test restated {
  12_365.84, :acres, 3         => 0.284
  12_365.84, :acres, 4         => 0.2839
  12_365.84, :square_feet, 0   => 12_366
  12_365.84, :square_meters, 4 => 12_365.84
  12_450, :hectares, 2         => 1.25
  12_449.99, :hectares, 2      => 1.24  // It isn't rounded to 1.2450 first.
  21_780, :acres, 0            => 1
  21_779.99, :acres, 0         => 0
}
