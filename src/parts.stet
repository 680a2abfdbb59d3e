// What can sit at the end of a cable, and how many outputs it has.

pub type Ways = Int where 2 <= it <= 1024
pub type Percent = Int where 1 <= it <= 99

// An even splitter shares its light equally, as a 1:8 does. An uneven one sends a percentage out of
// its tap leg and the rest out of its main leg, so a 90/10 is a 10/90 with its legs swapped.
pub type Splitter = even(Ways) | uneven(Percent)

// The OLT is the transmitter. A joint is a closure or a patch panel that passes the light on.
pub type Part = olt | joint | home | splitter(Splitter)

// Only an uneven splitter has a tap leg. Every other output is a main one.
pub type Leg = main | tap

pub table outputs(part: Part, leg: Leg) -> Size {
  :home                  | _     => 0
  :splitter(:uneven(_))  | _     => 1
  _                      | :tap  => 0
  :splitter(:even(ways)) | :main => ways
  :olt or :joint         | :main => 1
}

// The claims about branches and room go by this table. A 1:8 has eight outputs in all, an uneven
// splitter has two, and no other part splits the light.
claim every part: Part {
  total = outputs(part, :main) + outputs(part, :tap)
  match part {
    :splitter(:even(ways)) => total == ways
    :splitter(:uneven(_)) => total == 2
    :olt | :joint => total == 1
    :home => total == 0
  }
}

pub fn Splitter.is_two_way(self) -> Bool { self is :uneven(_) | :even(2) }

pub fn Splitter.ways(self) -> Ways {
  if self is :even(ways) { ways } else { 2 }
}

// The same splitter, with its legs the other way round.
pub fn Splitter.swapped(self) -> Splitter {
  if self is :uneven(percent) { :uneven(100 - percent) } else { self }
}

pub Splitter is Shown {
  fn text(self) -> Text {
    match self {
      :even(ways) => "1:{ways}"
      :uneven(percent) => "{percent}/{100 - percent}"
    }
  }
}

pub Splitter is FromText {
  misfit = "must be a splitter, such as 1:8 or 10/90"

  fn read(text: Str) -> Splitter? {
    if text.strip_prefix("1:") is some(ways) { return :even(try Ways.of(try ways.to_int())) }
    (tap, some(rest)) = text.cut('/') else return none
    percent = try Percent.of(try tap.to_int())
    if rest.to_int() == 100 - percent { :uneven(percent) } else { none }
  }
}

pub Part is Shown {
  fn text(self) -> Text {
    match self {
      :olt => "OLT"
      :joint => "joint"
      :home => "home"
      :splitter(splitter) => "{splitter}"
    }
  }
}

pub Part is FromText {
  misfit = "must be OLT, joint, home or a splitter, such as 1:8 or 10/90"

  fn read(text: Str) -> Part? {
    match text.lower_ascii() {
      "olt" => :olt
      "joint" => :joint
      "home" => :home
      else => :splitter(try Splitter.read(text))
    }
  }
}

test "a part reads back as it's shown" (part: Part) { expect Part.read("{part}") == part }

test "a ratio that no splitter has is refused" {
  expect Part.read(each("", "1:1", "1:", "2:8", "10/80", "0/100", "100/0", "10/", "tap")) is none
}
