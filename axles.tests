fn down(gap_mm: u32, wheels: u8 = 2) -> Axle { Axle { gap_mm, wheels } }
fn up(gap_mm: u32, wheels: u8 = 2) -> Axle { Axle { gap_mm, wheels, is_grounded: false } }

test "an axle counts only if it's grounded at both loops" {
  at_entry = each(false, true)
  at_exit = each(false, true)
  entry = [down(0), Axle { gap_mm: 4000, wheels: 4, is_grounded: at_entry }, down(1300, 6)]
  exit = [down(0), Axle { gap_mm: 4000, wheels: 4, is_grounded: at_exit }, down(1300, 6)]
  expect count_axles(entry, exit)
    == if at_entry and at_exit {
      Layout { wheels: [2, 4, 6], gaps_mm: [4000, 1300], wheelbase_mm: 5300 }
    } else {
      Layout { wheels: [2, 6], gaps_mm: [5300], wheelbase_mm: 5300 }
    }
}

test "lifted axles at either end are outside the wheelbase" {
  axles = [up(0), down(1800), up(3000), up(1300), down(1300, 4), up(1400)]
  expect count_axles(axles, axles) == Layout { wheels: [2, 4], gaps_mm: [5600], wheelbase_mm: 5600 }
}

test "the front axle's gap is ignored" {
  axles = [down(25_000), down(2700)]
  expect count_axles(axles, axles)?.wheelbase_mm == 2700
}

test "the measurements are the entry's" {
  expect count_axles([down(0), down(2700)], [down(0), down(2760, 4)])
    == Layout { wheels: [2, 2], gaps_mm: [2700], wheelbase_mm: 2700 }
}

test "one counted axle has no gaps" {
  axles = [down(0), up(1400)]
  expect count_axles(axles, axles) == Layout { wheels: [2], gaps_mm: [], wheelbase_mm: 0 }
}

test "there's no layout if no axle counts" {
  expect count_axles([], []) is none
  expect count_axles([down(0), up(2700)], [up(0), down(2700)]) is none
}

test "gaps can add up to more than a sensor can report" {
  axles = [down(0), up(0xffff_ffff), down(0xffff_ffff)]
  expect count_axles(axles, axles)?.wheelbase_mm == 2 * 0xffff_ffff
}
