import file_details
import sim
import system { FakeDisk }
import ./helpers { road }

with Fs, Disk, FileInfo, FileControl = FakeDisk.new()

test "a failing disk leaves a whole plan, and a failed save isn't mistaken for someone else's" {
  (first, second, third) = (Plan.new(), Plan { network: road() }, helpers.example())
  var file = PlanFile {}
  file.save("road.json", first)
  simulate(() => {
    file.save("road.json", second) catch _ {}
  })

  (_, found) = open("road.json")
  expect found == first or found == second
  file.save("road.json", third)
  expect open("road.json").1 == third
}

test "a file that someone has put back to an earlier save isn't overwritten" {
  var file = PlanFile {}
  file.save("road.json", Plan.new())
  file.save("road.json", Plan { network: road() })
  io.save("road.json", Plan.new().to_json())
  expect file.save("road.json", helpers.example()) fails ChangedElsewhere {}
  expect open("road.json").1 == Plan.new()
}

test "a plan that's saved beside its file is private, whatever that file's mode" {
  io.save("road.json", "someone else's")
  file_details.chmod("road.json", each(0o600, 0o644))
  spare = save_beside("road.json", helpers.example())
  expect file_details.metadata(spare, follow: false)?.mode == 0o600
}
