// Adds a district to a folder, as the next version of its policy.
//
// A name is only offered for version n once it's been compared with version n - 1, and only one
// name can get that version. So nobody takes a lock, and no district is added twice.
import io
import ./history { History }
import ./policy { Problem }
import ./release_folder { AddedDistrict, ReleaseFolder }

// Returns false if the folder has that district already. It fails for a second spelling of one.
pub fn add_district(folder: ReleaseFolder, name: Str) -> Bool {
  // It says that the district is new only if it saved that name, and otherwise has found it.
  claim if succeeds { result == (ReleaseFolder.create_district returned true) }
  claim if succeeds {
    if result {
      last ReleaseFolder.create_district(_, _, saved) returned true and saved.name == name
    } else {
      (any ReleaseFolder.read_policy(_, _) returned known { known.position_of(name) is not none })
        and io.Folder.sync returned _
    }
  }

  // It saves one district at most, and nothing else.
  claim before ReleaseFolder.create_district(_, _, _) {
    ReleaseFolder.create_district never returned true
  }

  claim never uses files except [files.read, io.Folder.sync, ReleaseFolder.create_district]

  var version = 0
  loop {
    listing = folder.listing()
    version = max(version, listing.policy_version)
    latest = folder.read_policy(version)

    // If the latest districts' files are lost, only the releases that were made with them show it.
    _ = History.read(folder, latest, listing.latest)
    if latest.has_district(name) {
      folder.sync()  // Whoever added it may not have got this far.
      return false
    }

    if latest.find_spelling(name) is some(saved) { fail Problem.second_spelling(name, saved) }

    version += 1
    if folder.create_district(version, AddedDistrict { name }) { return true }

    // Someone else has that version, and may have added the same name, or another spelling of it.
  }
}
