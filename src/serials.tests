const march_5 = Date { year: 2027, month: 3, day: 5 }

fn raised(in_file: u32, remembered: u32, typed: u32, today: Date = march_5) -> u32 {
  raise(Earlier { in_file: :readable(in_file), remembered }, typed, today)
}

expect raised(41, 41, each(41, 40, 0, 4_000_000_000)) == 42
expect raised(41, 41, 2_027_010_800) == 2_027_010_800
expect raised(4_294_967_295, 4_294_967_295, 4_294_967_295) == 1
expect raised(50, 41, 41) == 51
expect raised(30, 41, 41) == 42

// Nobody has typed over the serial, or changed the file.
fn after(serial: u32, today: Date = march_5) -> u32 { raised(serial, serial, serial, today) }

test "a serial that today's date would take back counts on" {
  serial: u32 = each(2027_03_05_01, 2027_03_05_99, 2027_03_06_00, 2072_03_05_01, 2099_12_31_99)
  expect after(serial) == serial + 1
}

test "a serial is still dated after the 99th change on a month's last day" {
  for (serial, following) in [
    (2027_03_31_99, 2027_04_01_00),
    (2027_12_31_99, 2028_01_01_00),
    (2028_02_28_99, 2028_02_29_00),
    (2028_02_29_99, 2028_03_01_00),
  ] {
    its_day = date_of(u32(serial)) else panic("it's dated")
    for today in [march_5, its_day] { expect after(u32(serial), today) == following }
  }

  expect after(2027_02_28_99) == 2027_03_05_01
}

test "a clock outside the dated years gives no date" {
  today = Date { ..march_5, year: each(0, 1970, 2100, 4200, 9999) }
  expect after(2024_03_15_02, today) == 2024_03_15_03
}

expect after(2099_12_30_07, Date { year: 2099, month: 12, day: 31 }) == 2099_12_31_01
expect after(2000_02_29_00) == 2027_03_05_01

test "a typed serial that's behind has no say in the date" {
  expect raised(2024_03_15_02, 2024_03_15_02, each(100, 2024_03_15_01)) == 2027_03_05_01
  expect raised(2024_13_01_01, 2024_13_01_01, 2024_03_15_02) == 2024_13_01_02
}

test "a colleague's later serial decides whether it's dated" {
  expect raised(2024_03_15_02, 100, 100) == 2027_03_05_01
  expect raised(2027_03_05_01, 2024_03_15_02, 2024_03_15_02) == 2027_03_05_02
  expect raised(2024_13_01_01, 2024_03_15_02, 2024_03_15_02) == 2024_13_01_02
}

test "after an older copy is put back, the serial moves to today only if both are dated" {
  expect raised(2023_01_01_01, 2024_03_15_02, 2024_03_15_02) == 2027_03_05_01
  expect raised(2023_01_01_01, 2027_03_05_04, 2027_03_05_04) == 2027_03_05_05
  expect raised(100, 2024_03_15_02, 2024_03_15_02) == 2024_03_15_03
  expect raised(2023_01_01_01, 2024_13_01_01, 2024_13_01_01) == 2024_13_01_02
}

test "today's date is no use if it wraps round to behind a number that may be the file's serial" {
  earlier = Earlier { in_file: :doubtful(4_172_000_000), remembered: 2024_03_15_02 }
  expect raise(earlier, 2024_03_15_02, march_5) == 2024_03_15_03
}
