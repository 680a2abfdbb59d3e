import ./helpers { Growth, grow, is_beyond, position, road }

// Every row is predicted to get 0 dBm, so only a break leaves one dark.
fn suspects_in(network: Network, shortfalls: [MicroDb?]) -> List<Suspect> {
  find_suspects(network, Budget {}, List.filled(network.rows.size, 0), shortfalls)
}

// Describes the suspects on the road, given some rows' shortfalls in whole dB.
fn suspects_for(found: [(Str, Int)]) -> List<Text> {
  network = road()
  var shortfalls = List<MicroDb?>.filled(network.rows.size, none)
  for (name, db) in found {
    shortfalls[position(network, name)] = if db == dark {
      readings.total_loss
    } else {
      db * 1_000_000
    }
  }

  suspects_in(network, shortfalls).map(suspect => {
    spots = suspect.fault.stretch.map(spot => match spot {
      :cable(row) => "-{network.rows[row].name}"
      :part(row) => "[{network.rows[row].name}]"
    })

    loss = if suspect.fault.is_break() { "all" } else { "{suspect.fault.loss / 1_000_000}" }
    "{spots.join("")} loses {loss}: {suspect.explains.map(row => "{network.rows[row].name}").join(" ")}"
  })
}

const dark = 999

test "normal and strong readings raise no suspicion" {
  expect suspects_for([]) == []
  expect suspects_for([("A1", 1), ("A2", -1), ("B1", -5)]) == []
}

test "a lone weak reading could be explained anywhere on its way" {
  expect suspects_for([("A1", 3)]) == ["-OLT[OLT]-T1[T1]-A[A]-A1 loses 3: A1"]
}

test "a normal neighbor narrows it to the home's own cable" {
  expect suspects_for([("A1", 3), ("A2", 0)]) == ["-A1 loses 3: A1"]
}

test "a weak cluster points to what its homes share, after the last good fork" {
  expect suspects_for([("A1", 3), ("A2", 3), ("B1", 0)]) == ["-A[A] loses 3: A1 A2"]
}

test "a normal reading at the splitter's input leaves just the splitter" {
  expect suspects_for([("A", 0), ("A1", 3), ("A2", 3)]) == ["[A] loses 3: A1 A2"]
}

test "a second fault is found beyond a first" {
  expect suspects_for([("OLT", 0), ("A1", 2), ("A2", 6), ("B1", 2)])
    == ["[OLT]-T1[T1] loses 2: A1 A2 B1", "-A2 loses 4: A2"]
}

test "a break is one suspect, however many readings beyond it are dark" {
  expect suspects_for([("T1", 2), ("A1", 2), ("T2", dark), ("B1", dark), ("End", dark)])
    == ["-OLT[OLT]-T1 loses 2: T1 A1 T2 B1 End", "-T2 loses all: T2 B1 End"]
}

test "no stretch is blamed for a weak reading that a normal one beyond it contradicts" {
  expect suspects_for([("A", 4), ("A1", 0)]) == []
}

test "a planted fault is found, with its loss, if any reading lies beyond it" (
  steps: List<Growth>,
  pick: u8,
  is_in_part: Bool,
  skipped: u64,
) {
  network = grow(steps, fills_homes: true)
  at = pick % network.rows.size
  planted: Spot = if is_in_part { :part(at) } else { :cable(at) }
  var shortfalls = List<MicroDb?>(), dimmed = List<Size>()
  for row in 0..network.rows.size {
    is_read = ((skipped >> (row % 64)) & 1) == 0
    is_dimmed = is_read and is_beyond(network, planted, row)
    if is_dimmed { dimmed.push(row) }
    shortfalls.push(if is_dimmed { 4_000_000 } else if is_read { 0 } else { none })
  }

  suspects = suspects_in(network, shortfalls)
  expect suspects.size == min(dimmed.size, 1)
  for suspect in suspects {
    expect suspect.fault.stretch.has(planted) and suspect.fault.loss == 4_000_000
    expect suspect.explains == dimmed
  }
}

test "a suspect explains every reading beyond it, and a weak reading is left out only if contradicted" (
  steps: List<Growth>,
  noise: [u8; 16],
) {
  network = grow(steps, fills_homes: true)
  shortfalls = List<MicroDb?>.filled_by(network.rows.size, row => {
    level = Int(noise[row % 16] % 10)
    if level > 6 { none } else { (level - 1) * 1_000_000 }
  })

  read = List.filled_by(network.rows.size, row => row).filter(row => shortfalls[row] is not none)
  weak = read.filter(row => shortfalls[row] is some(found) and found > 1_000_000)

  suspects = suspects_in(network, shortfalls)
  for suspect in suspects {
    expect not suspect.explains.is_empty() and suspect.explains.all(row => weak.has(row))
    for spot in suspect.fault.stretch {
      expect suspect.explains == read.filter(row => is_beyond(network, spot, row))
    }
  }

  for row in weak {
    is_contradicted =
      read.any(other => is_beyond(network, :cable(row), other) and not weak.has(other))
    expect suspects.any(suspect => suspect.explains.has(row)) != is_contradicted
  }
}
