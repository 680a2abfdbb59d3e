import ./helpers { example, healthy_road, ordinary_road, road }
import ./network { Reading }
import ./plan { Plan }

// ## What's listed

test "weak readings point to a stretch, which is marked in the table" {
  var screen = screen_with_readings(Plan { network: road() }, [
    ("A1", "-18.1"),
    ("B1", "-16.6"),
    ("End", "-3.8"),
  ])
  expect screen.text.contains("Suspects (1)") and screen.line("T2").starts_with("T2 ? T1")
  expect screen.line("T1").starts_with("T1 OLT")
  screen.press("\t")
  expect screen.line("4.05") == "4.05 dB lost between T1 and T2 (2 weak readings)"
  expect screen.line("Check") == "Check the 1,000 m of cable to T2; the 20/80 at T2."
  expect screen.line("It explains") == "It explains the weak readings at B1, End."
  screen.press("\r")
  expect screen.text.contains("T2 gets 1.59 dBm.")
}

test "readings that no fault explains are listed, until they're cleared" {
  var screen = screen_with_readings(Plan { network: road() }, [
    ("A", "-12"),
    ("A1", "-18"),
    ("A2", "dark"),
    ("B1", "-9"),
  ])
  screen.press("\t")
  expect screen.text.contains("All light lost between A and A2 (1 weak reading)")
  expect screen.text.contains("Measure A again")
  expect screen.text.contains("B1 reads stronger than predicted")
  screen.press("c")
  expect screen.text.contains("There are no readings yet.")
}

test "weak readings that agree are put down to one loss" {
  var near = screen_with_readings(example(), [("Mutua", "-22.92"), ("Church", "-6.27")])
  expect near.headlines() == ["2.00 dB lost between OLT and Church (2 weak readings)"]
  var dark = screen_with_readings(example(), [("Dairy box", "dark"), ("Kiprop", "-39.94")])
  expect dark.headlines() == ["15.00 dB lost between OLT and Dairy box (2 weak readings)"]
  expect near.text.contains("Suspects (1)") and dark.text.contains("Suspects (1)")
}

test "a break isn't passed off as the small loss that an old reading beyond it shows" {
  church = each("dark", "-14.27", "-6.28")
  var screen = screen_with_readings(example(), [("Mutua", "-22.92"), ("Church", church)])
  expect screen.headlines() == [
    "2.00 dB lost between OLT and Mutua (1 weak reading)",
    "Measure Church again (Mutua disagrees)",
  ]
  expect screen.text.contains("Suspects (2)")
  screen.press(down)
  expect screen.has_words("Church reads weak, but Mutua is beyond it")
}

test "of the readings that tie, Measure again names the first with none of the others beyond it" {
  (others, named): (List<(Str, Str)>, Str) = each(
    ([("Wanjiru", "-17.345"), ("Otieno", "-17.36")], "Wanjiru"),
    ([("School", "-0.42")], "Market box"),
  )
  var screen =
    screen_with_readings(example(), [("Market", "-3"), ("Market box", "-6.295")] + others)
  expect screen.headlines() == ["Measure Market again ({named} disagrees)"]
}

test "suspects are listed first and then readings in doubt, each in the table's order" {
  var screen = screen_with_readings(example(), [
    ("Wanjiru", "dark"),
    ("Otieno", "-17.4"),
    ("Duka", "-15"),
    ("School box", "-12"),
    ("Kamau", "-19.1"),
    ("Mutua", "-23.92"),
  ])
  expect screen.headlines() == [
    "All light lost between Market box and Wanjiru (1 weak reading)",
    "3.00 dB lost between School and Mutua (1 weak reading)",
    "Duka reads stronger than predicted",
    "Measure School box again (Kamau disagrees)",
  ]
}

// ## Darkness

const dark_far_homes: List<(Str, Str)> = [("Kiprop", "dark"), ("Mwangi", "dark")]

test "a home that one fault leaves too dim to see isn't blamed on a break as well" {
  // B1 loses 12 dB, and that leaves A1 about -30 dBm, which its receiver shows as LOS.
  var screen = screen_with_readings(Plan { network: road() }, [("A1", "LOS"), ("B1", "-24.55")])
  screen.press("\t")
  expect screen.line("12.00") == "12.00 dB lost between OLT and T1 (2 weak readings)"
  expect not screen.text.contains("All light lost")
}

test "a home that a fault leaves exactly at its lower limit should see light, so darkness is a break" {
  var at_limit = screen_with_readings(example(), [("Market", "-8.355"), ("Wanjiru", "dark")])
  expect at_limit.headlines() == [
    "9.65 dB lost between OLT and Market (2 weak readings)",
    "All light lost between Market and Wanjiru (1 weak reading)",
  ]
  var below = screen_with_readings(example(), [("Market", "-8.356"), ("Wanjiru", "dark")])
  expect below.headlines() == ["9.65 dB lost between OLT and Market (2 weak readings)"]
  expect at_limit.text.contains("Suspects (2)") and below.text.contains("Suspects (1)")
}

test "a dark reading that a measured loss could explain has no say in where a break lies" {
  var screen = screen_with_readings(example(), [("Bridge", "-7.39")] + dark_far_homes)
  expect screen.headlines() == [
    "3.00 dB lost between OLT and Bridge (3 weak readings)",
    "All light lost between Bridge and Mwangi (1 weak reading)",
  ]
  screen.go_to("Mwangi", :reading)
  expect screen.has_words("Ridge box ? Dairy") and screen.has_words("Mwangi ? Ridge box")
}

test "a dark reading has a say in where a break lies if the measured loss leaves it just enough light" {
  (bridge, found) = each(
    ("-6.448", "All light lost between Bridge and Mwangi (1 weak reading)"),
    ("-6.447", "All light lost between Bridge and Dairy (2 weak readings)"),
  )
  expect screen_with_readings(example(), [("Bridge", bridge)] + dark_far_homes).headlines()[1..]
    == [found]
}

test "a dark reading that a break explains has no say in where a measured loss lies" {
  dim: (Str, Str) = ("Wanjiru", "-20.35")
  cut: Text = "All light lost between Market and Mwangi (1 weak reading)"
  expect screen_with_readings(example(), [dim, ("Mwangi", "dark")]).headlines()
    == ["3.00 dB lost between OLT and Wanjiru (1 weak reading)", cut]
  expect screen_with_readings(example(), [dim] + dark_far_homes).headlines()
    == ["3.00 dB lost between OLT and Market (3 weak readings)", cut]
  expect screen_with_readings(example(), [dim, ("Kiprop", "dark")]).headlines()
    == ["3.00 dB lost between OLT and Market (2 weak readings)"]
}

test "a dark reading beyond a break places no measured loss, even if that loss could explain it" {
  expect screen_with_readings(example(), [
    ("Wanjiru", "-20.35"),
    ("Dairy", "dark"),
    ("Kiprop", "dark"),
  ]).headlines()
    == [
      "3.00 dB lost between OLT and Wanjiru (1 weak reading)",
      "All light lost between Market and Dairy (2 weak readings)",
    ]
  expect screen_with_readings(example(), [("Wanjiru", "dark"), ("Mwangi", "dark")]).headlines()
    == ["All light lost between OLT and Market (2 weak readings)"]
}

test "darkness is weak just where the expected light is enough for a receiver" {
  (box, found): (Str, List<Text>) =
    each(("-15.865", ["All light lost between OLT and Akinyi (1 weak reading)"]), ("-15.866", []))
  var screen = screen_with_readings(example(), [("Dairy box", box)])
  screen.keep_from("Dairy box")
  screen.enter("Akinyi", :reading, "dark")
  expect screen.line("Akinyi").ends_with("LOW") and screen.headlines() == found
}

// ## With baselines

const dimmed_market: List<(Str, Str)> = [
  ("Wanjiru", "-17.3"),
  ("Otieno", "-17.6"),
  ("Duka", "-17.1"),
  ("Kamau", "-17.2"),
]

test "baselines show a fault that looks normal on paper, and outlast the readings" {
  expect screen_with_readings(example(), dimmed_market).headlines()
    == ["Kamau reads stronger than predicted"]
  expect screen_with_readings(healthy_road(), dimmed_market).headlines()
    == ["2.00 dB lost between Market and Market box (3 weak readings)"]

  var screen = screen_with_readings(healthy_road(), dimmed_market + [("Market box", "-4.25")])
  expect screen.headlines() == ["2.00 dB lost at Market box (3 weak readings)"]
  screen.press("c")
  expect screen.app.document.plan.value == healthy_road()
}

test "a reading is judged against its baseline, and other baselines clear no stretch" {
  expect screen_with_readings(healthy_road(), [("Wanjiru", each("-16.3", "-15.3", "-14.3"))])
      .headlines()
    == []
  expect screen_with_readings(healthy_road(), [("Wanjiru", "-14.299")]).headlines()
    == ["Wanjiru reads stronger than expected"]
  expect screen_with_readings(healthy_road(), [("Wanjiru", "-16.301")]).headlines()
    == ["1.00 dB lost between OLT and Wanjiru (1 weak reading)"]
}

test "a reading that's weak for its borrowed light is marked, and can be contradicted" {
  var screen = screen_with_readings(healthy_road(), [("Wanjiru", "-15.3"), ("Market box", "-6.25")])
  expect screen.headlines() == ["Measure Market box again (Wanjiru disagrees)"]
  screen.press("\r")
  expect screen.has_words("▼-6.25 -6.30") and screen.has_words(" -15.3 -17.35")
}

test "a message says predicted at a row that the baselines don't reach" {
  plan = Plan { network: Network.of(healthy_road().network.rows + ordinary_road(1)) }
  expect screen_with_readings(plan, [("Mutua", "-10"), ("T1", "9")]).headlines()
    == ["Mutua reads stronger than expected", "T1 reads stronger than predicted"]
}

// ## Long explanations

// All that's shown below the list, by pressing the key that the screen names while there's more.
// It leaves out the spaces, since a line may end in the middle of a long name.
fn Screen.read_explanation(edit self) -> Text {
  var lines = List<Text>()
  loop {
    below = @text.cut_text("─\n").1 else panic("there's no explanation")
    for line in below.lines() {
      if line.starts_with("Lines ") or line.starts_with("Enter go to row") { break }
      lines.push(line)
    }

    if not @text.contains("Right arrow more") { return lines.join("").replace(" ", "") }
    @press(right)
  }
}

// A road of joints, whose names have this many letters before their numbers. Only the last has a
// weak reading, and the first has one that it contradicts.
fn long_findings(joints: Int, letters: Int) -> Plan {
  var rows: List<Row> = [Row { name: "OLT", part: :olt }]
  for at in 1..=joints {
    reading: Reading? = if at == joints { :dbm(-5) } else if at == 1 { :dark } else { none }
    rows.push(Row {
      name: "{"Ũ".repeat(letters)}{at}",
      fed_by: rows[at - 1].name,
      part: :joint,
      reading,
    })
  }

  Plan { network: Network.of(rows) }
}

test "a long explanation can be read to its end" {
  var screen =
    screen_with_readings(Plan { network: Network.of(ordinary_road(14)) }, [("Box 14.5", "-50")])
  expect screen.headlines() == ["11.54 dB lost between T0 and Box 14.5 (1 weak reading)"]
  taps = List.filled_by(14, at => "the 1,200 m of cable to T{at + 1}; the 20/80 at T{at + 1}; ")
  whole = "Check the launch power and patch cord of T0; the output of T0; "
    + taps.join("")
    + "the 20 m of cable to Box 14; the 1:8 at Box 14; the 100 m of cable to Box 14.5. "
    + "It explains the weak readings at Box 14.5."
  expect screen.read_explanation() == whole.replace(" ", "")
}

test "all of any explanation can be read, on a screen of 80x24 or more" (
  joints: u8,
  letters: u8,
  extra: (u8, u8),
  is_unsaved: Bool,
) {
  set_time_limit(120s)
  plan = long_findings(2 + Int(joints % 12), 2 * Int(letters))
  var screen = Screen.new(plan, (80 + Int(extra.0 % 8), 24 + Int(extra.1 % 8)))
  if is_unsaved { screen.app.save_failure = "the disk is full" }
  screen.press("\t")
  for finding in copy screen.app.document.findings.value {
    expect screen.read_explanation() == explanation(plan.network, finding).words().list().join("")
    screen.press(down)
  }
}

test "Left goes back through an explanation, and one that's opened again starts at its top" {
  var screen = Screen.new(long_findings(40, 5))
  screen.press("\t")
  top = screen.text
  screen.press(right.repeat(9))
  expect screen.text.contains("It explains") and screen.text.contains("Left arrow back")
  screen.press(each(left.repeat(9), down + home, "\t" + back_tab))
  expect screen.text == top
}

test "a long explanation can be drawn after a resize to any size" (columns: u8, rows: u8) {
  var screen = Screen.new(long_findings(40, 5))
  screen.press("\t" + right.repeat(9))
  screen.session.resize((Int(columns), Int(rows)))
  screen.press(right)
  expect screen.text.lines().size <= rows
}
