test "a change of margin is judged at once, and each page keeps its cursor" {
  var screen = road_screen()
  screen.press(down.repeat(3) + back_tab + down.repeat(3) + "5.5\r")
  expect screen.line("A home") == "A home passes if it gets -21.50 to -13.50 dBm."
  expect screen.line("2 of").ends_with("tightest: B1, out by 0.96 dB")
  screen.press("10\r")
  expect screen.text.contains("No home can pass") and screen.text.contains("0 of 3 homes pass")
  screen.press("\t")
  expect screen.text.contains("A1 gets -18.06 dBm.")
}

test "a loss can't be negative, or finer than the sums" {
  var screen = road_screen()
  screen.press(back_tab + down.repeat(4) + each("-0.1", "0.2505", "101", "0,25") + "\r")
  expect screen.text.contains("Enter a number of dB from 0 to 100")
}
