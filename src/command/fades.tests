// Narrow fades, from the artist's numbers to the weights.
import server/scenarios { CommandResult }
import ./sketch { Sketch, on_machine, report, weights }

// Gravel beside a road, on a 16-bit grid in whole meters.
fn roadside(condition: Str, meters: [u16]) -> Sketch {
  rules = "grid road 0 65535\nmaterial grass #55873b\nmaterial gravel #9b958a\nbase grass\n"
    + "rule lane paints gravel\nwhere road {condition}\n"
  Sketch { rules, width: meters.size, height: 1 }.with_picture(
    "road",
    meters.flat_map(each => each.be_bytes().list()),
  )
}

const all_shown = "1 tile painted, 0 cut down to the limit, 0 rules never showed, 0 conflicts\n"

fn is_near(weight: u8, real: F64) -> Bool { (F64(weight) - real).abs() <= 4.0 }

test "a fade of a few samples is centered on its value" with scenarios {
  on_machine(() => {
    expect roadside("below 4 fade 3", [2, 3, 4, 5, 6]).paint()
      == CommandResult { stdout: all_shown }
    [[("grass", _), ("gravel", gravel)]] = weights().tiles else panic("the tile has both")
    expect gravel[0] == 255 and gravel[4] == 0
    expect is_near(gravel[1], 236.1) and is_near(gravel[2], 127.5) and is_near(gravel[3], 18.9)
  })
}

test "a fade is centered even if it's one sample wide, or its value is between two" with scenarios {
  on_machine(() => {
    (condition, real) = each(("below 4 fade 1", 127.5), ("below 3.1 fade 2", 1.8))
    expect roadside(condition, [4, 5, 6]).paint() == CommandResult { stdout: all_shown }
    [[("grass", _), ("gravel", gravel)]] = weights().tiles else panic("the tile has both")
    expect is_near(gravel[0], real) and gravel[1..] == [0, 0]
  })
}

test "a narrow fade that ends short of a cell doesn't match it" with scenarios {
  on_machine(() => {
    stdout = "1 tile painted, 0 cut down to the limit, 1 rule never showed, 0 conflicts\n"
    expect roadside("below 3.1 fade 1.6", [4, 5, 6]).paint() == CommandResult { stdout }
    expect weights().tiles == [[("grass", [255, 255, 255])]]
    expect report().contains("  lane (line 5): it matches no cell\n")
  })
}
