import shading { Vec2 }

fn planted(number: Size, x: Int, y: Int, is_lit: Bool = false) -> Planted {
  Planted { flag: Flag { number, at: Vec2.zero(), last_painted: 0 }, x, y, is_lit }
}

// Each pole's length, from right to left. It's negative if the flag hangs.
fn poles_of(flags: [Planted]) -> List<Int> {
  hoist(flags, window_top: 0).map(flying => if flying.hangs { -flying.pole } else { flying.pole })
}

test "flags that have room fly as usual, and hang near the top of the window" {
  expect poles_of([]) == []
  expect poles_of([planted(1, 300, 40), planted(2, 200, 39), planted(3, 100, 40, is_lit: true)])
    == [26, -26, 36]
}

test "a crowded flag rises just past its neighbor, or hangs if it would leave the window" {
  expect poles_of([planted(12, 73, 461), planted(13, 89, 461)]) == [26, 45]
  expect poles_of([planted(12, 73, 44), planted(13, 89, 44)]) == [26, -26]
}

// On the lowest window's full view, flags may be as little as 14 pixels apart.
test "six flags in a row all stay in the lowest window" {
  (y, lit) = (each(0..=232), each(0..=6))
  flags = List.filled_by(6, index => planted(100 + index, index * 14, y, is_lit: index == lit))
  for flying in hoist(flags, window_top: 0) {
    expect 0 <= flying.cloth_area().top and flying.cloth_area().bottom <= 232
  }
}
