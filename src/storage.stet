// Keeps a plan in its file, without ever overwriting what someone else has put there.
import io
import sha256
import ./plan { Plan }

// `versions` has the digest of what this run last read or saved, and of each save that has failed
// since, because one that fails may still have reached the disk.
pub type PlanFile { versions: List<[u8; 32]> = [] }

pub data ChangedElsewhere {}

pub ChangedElsewhere is Shown {
  fn text(self) -> LogLine { "another program has changed the file" }
}

// A missing file gives a new plan, and is created by the first save.
pub fn open(path: Path) -> (PlanFile, Plan) {
  claim never uses files except [files.read]
  claim if succeeds {
    every io.read(from, _) returned contents { from == path and result.1.is_read_from(contents) }
  }

  claim if succeeds {
    io.read returned _ or io.read failed io.Error { reason: :missing, .. }
  }

  contents = io.read(path) catch io.Error { reason: :missing, .. } {
    return (PlanFile {}, Plan.new())
  }

  (PlanFile { versions: [sha256.sha256(contents)] }, Plan.from_json(contents))
}

// How long to wait while another run saves the same file.
const patience = 2s

pub fn PlanFile.save(edit self, path: Path, plan: Plan) {
  // Any other way to write could leave half a file, or overwrite another program's work unseen.
  claim never uses files except [io.update]
  claim if succeeds { io.update returned _ }

  contents = plan.to_json().into_bytes()
  digest = sha256.sha256(contents)
  @versions.push_unique(digest)
  io.update(path, wait: patience, found => {
    if found is some(current) and not @versions.has(sha256.sha256(current)) {
      fail ChangedElsewhere {}
    }

    contents
  })

  @versions = [digest]
}

// Saves the plan under the first free name beside `path`, and returns that name.
pub fn save_beside(path: Path, plan: Plan) -> Path {
  // Any other way to write could replace a file, or let others read the list of customers.
  claim never uses files except [io.save_new_private]
  claim if succeeds { io.save_new_private(path: result) returned _ }

  contents = plan.to_json()
  var number = 0
  loop {
    number += 1
    spare: Path = "{path}.unsaved-{number}"
    io.save_new_private(spare, contents, wait: patience) catch io.Error { reason: :exists, .. } {
      continue
    }

    return spare
  }
}
