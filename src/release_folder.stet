// The shared folder. Each file in it is created once, whole, and is never changed or removed. So
// nobody takes a lock, and an analyst who is suspended or killed can't hold up the others.
import io
import json { Json }
import ./policy { Policy, Terms }
import ./staging { Staged }
import ./tables { Row }

pub data Release {
  analyst: Text,
  title: Text,
  released_at: Moment,
  added_districts: Size? = none,  // the saved name for `policy_version`, which is left out for 0
  rows: List<Row>,
}

pub Release is Json { is_saved = true }

pub fn Release.new(
  analyst: Str,
  title: Str,
  released_at: Moment,
  policy_version: Size,
  take rows: List<Row>,
) -> Release {
  added_districts: Size? = if policy_version > 0 { policy_version } else { none }
  Release { analyst, title, released_at, added_districts, rows }
}

// The version of the policy that its table was read by, which fixes what its "all" means.
pub fn Release.policy_version(self) -> Size { @added_districts else 0 }

// A withdrawal is a file beside the release, which stays as it was and so still counts as seen.
pub data Withdrawal { analyst: Text, reason: Text, withdrawn_at: Moment }
pub Withdrawal is Json { is_saved = true }

// A district that's added after `init` has a numbered file of its own, so policy.json stays as it
// was. The number fixes its position for every analyst.
pub data AddedDistrict { name: Text }
pub AddedDistrict is Json { is_saved = true }

// What a listing of the folder showed. A listing can miss a file that's being created, so ask for
// each release up to `latest`, and each district up to `policy_version`, by its name.
pub data Listing { latest: Size = 0, withdrawn: Set<Size> = Set(), policy_version: Size = 0 }

// `first_policy` is the one from `init`, with no added districts.
pub type ReleaseFolder { path: Path, folder: io.Folder, pub readonly first_policy: Policy }
  claim @first_policy.version == 0

pub type Problem =
  | no_policy(folder: Text)
  | other_policy(folder: Text)
  | missing(file: Text)
  | damaged(file: Text, why: Text)

pub Problem is Shown {
  fn text(self) -> LogLine {
    match self {
      :no_policy(folder) => "{folder} isn't a release folder, since it has no policy.json"
      :other_policy(folder) => "{folder} already has a different policy, which can't be changed"
      :missing(file) => "{file} is missing, and has to be restored"
      :damaged(file, why) => "{file} is damaged, and has to be restored: {why}"
    }
  }
}

const policy_name = "policy.json"

fn release_name(number: Size) -> Text { numbered_name("release-", number) }

fn withdrawal_name(number: Size) -> Text { numbered_name("withdrawal-", number) }

fn district_name(number: Size) -> Text { numbered_name("district-", number) }

fn numbered_name(prefix: Str, number: Size) -> Text { "{prefix}{number.zero_pad(6)}.json" }

// Returns none for a name that this program wouldn't give, such as release-2027.json.
fn number_in(name: Str, prefix: Str) -> Size? {
  digits = try name.strip_prefix(prefix)?.strip_suffix(".json")
  number = try Size.of(try digits.parse_digits(10))
  if name == numbered_name(prefix, number) { number } else { none }
}

// Makes a release folder. It's fine if one with the same terms is already there.
pub fn set_up(path: Path, terms: Terms) {
  claim before create_once(_, _, name, contents) {
    name == policy_name and json.spells(contents, terms)
  }

  // It only succeeds if these are now the folder's terms.
  claim if succeeds { create_once returned true or was_read(policy_name, terms) }

  _ = Policy.new(terms)
  folder = io.Folder.open_or_create(path)

  // A new policy could give the old releases another meaning, or a lower threshold.
  listing = list(folder)
  if (listing.latest > 0 or listing.policy_version > 0) and not folder.exists(policy_name) {
    fail Problem.missing(folder.name_of(policy_name))
  }

  if create_once(path, folder, policy_name, json.encode(terms)) { return }
  if read_saved<Terms>(folder, policy_name) != terms { fail Problem.other_policy(folder.name) }
  folder.sync()  // Whoever created the policy may not have got this far.
}

pub fn ReleaseFolder.open(path: Path) -> ReleaseFolder {
  // The threshold, the districts and the age bands are the saved ones.
  claim if succeeds {
    any terms: Terms {
      was_read(policy_name, terms)
        and result.first_policy.threshold == terms.threshold
        and Policy.new(terms) returns saved_policy
        and identical(result.first_policy, saved_policy)
    }
  }

  folder = io.Folder.open_to_edit(path)
  terms = read_saved<Terms>(folder, policy_name) else fail Problem.no_policy(folder.name)
  folder_policy = Policy.new(terms) catch problem {
    fail Problem.damaged(folder.name_of(policy_name), "{problem}")
  }

  ReleaseFolder { path, folder, first_policy: folder_policy }
}

// Returns this version of the policy. The files of its added districts have to exist.
pub fn ReleaseFolder.read_policy(self, version: Size) -> Policy {
  claim if succeeds {
    result.builds_on(@first_policy, version)
      and result.version == version
      and has_saved_districts(result, @first_policy.district_count(), version)
  }

  var grown = copy @first_policy
  for done in 0..version {
    name = district_name(done + 1)
    district =
      read_saved<AddedDistrict>(@folder, name) else fail Problem.missing(@folder.name_of(name))
    grown.add_district(district.name) catch problem {
      fail Problem.damaged(@folder.name_of(name), "{problem}")
    }
  }

  grown
}

// The folder gave this as that version of its policy.
pub spec fn is_policy_for(version: Int, given: Policy) -> Bool {
  given.version == version
    and any ReleaseFolder.read_policy(_, _) returned saved { identical(saved, given) }
}

// The districts that were read from this many files have the positions from `first` on, in order.
spec fn has_saved_districts(grown: Policy, first: Int, count: Size) -> Bool {
  every done in 0..count {
    any district: AddedDistrict {
      was_read(district_name(done + 1), district)
        and grown.position_of(district.name) == first + done
    }
  }
}

// Returns false, and saves nothing, if someone else has added a district under that number.
pub fn ReleaseFolder.create_district(self, number: Size, district: AddedDistrict) -> Bool {
  claim before create_once(_, _, name, contents) {
    name == district_name(number) and json.spells(contents, district)
  }

  claim if succeeds {
    last create_once returned is_created and result == is_created
  }

  create_once(@path, @folder, district_name(number), json.encode(district))
}

pub fn ReleaseFolder.listing(self) -> Listing {
  // No release, withdrawal or added district that the folder lists is passed over.
  claim if succeeds {
    last io.Folder.list_names returned names and every name in names { result.accounts_for(name) }
  }

  // Nor is any other file taken for one.
  claim if succeeds {
    last io.Folder.list_names returned names and result.comes_from(names)
  }

  list(@folder)
}

fn list(folder: io.Folder) -> Listing {
  var listing = Listing {}
  for name in folder.list_names() {
    if number_in(name, "release-") is some(number) { listing.latest = max(listing.latest, number) }
    if number_in(name, "withdrawal-") is some(number) {
      _ = listing.withdrawn.add(number)

      // So a withdrawn release is missed if someone deletes it, even if it was the last.
      listing.latest = max(listing.latest, number)
    }

    if number_in(name, "district-") is some(number) {
      listing.policy_version = max(listing.policy_version, number)
    }
  }

  listing
}

spec fn Listing.accounts_for(self, name: Str) -> Bool {
  (if number_in(name, "release-") is some(number) { number <= @latest })
    and (if number_in(name, "district-") is some(number) { number <= @policy_version })
    and if number_in(name, "withdrawal-") is some(number) {
      number <= @latest and @withdrawn.has(number)
    }
}

spec fn Listing.comes_from(self, names: [Text]) -> Bool {
  (@latest == 0 or names.has(release_name(@latest)) or names.has(withdrawal_name(@latest)))
    and (@policy_version == 0 or names.has(district_name(@policy_version)))
    and every number in @withdrawn { names.has(withdrawal_name(number)) }
}

// Reads a release that's known to have been made.
pub fn ReleaseFolder.read_release(self, number: Size) -> Release {
  claim if succeeds { was_read(release_name(number), result) }

  read_saved<Release>(@folder, release_name(number))
    else fail Problem.missing(@name_of_release(number))
}

pub fn ReleaseFolder.name_of_release(self, number: Size) -> Text {
  @folder.name_of(release_name(number))
}

// A release that's been written in private, and has no number yet.
pub type StagedRelease { file: read Staged, pub readonly release: read Release }
  claim json.spells(@file.contents, @release)

pub fn ReleaseFolder.with_staged<T: Owned, E>(
  self,
  release: Release,
  use: fn(StagedRelease) -> T fails E | io.Error,
) -> T {
  staging.with_staged(@path, json.encode(release), file => use(StagedRelease { file, release }))
}

// Returns false, and saves nothing, if someone else has that number.
pub fn ReleaseFolder.create_release(self, number: Size, staged: StagedRelease) -> Bool {
  claim before Staged.take_name(file, _, name) {
    name == release_name(number)
      and file.contents == staged.file.contents
      and json.spells(file.contents, staged.release)
  }

  claim if succeeds {
    last Staged.take_name returned is_created and result == is_created
  }

  staged.file.take_name(@folder, release_name(number))
}

pub fn ReleaseFolder.read_withdrawal(self, number: Size) -> Withdrawal? {
  // A withdrawal that can't be read isn't taken for none.
  claim if succeeds and result is none {
    io.Folder.read(path: withdrawal_name(number)) failed io.Error { reason: :missing, .. }
  }

  read_saved<Withdrawal>(@folder, withdrawal_name(number))
}

// Returns false, and saves nothing, if that release has been withdrawn already.
pub fn ReleaseFolder.create_withdrawal(self, number: Size, withdrawal: Withdrawal) -> Bool {
  claim before create_once(_, _, name, _) { name == withdrawal_name(number) }

  create_once(@path, @folder, withdrawal_name(number), json.encode(withdrawal))
}

// Makes what others have just created durable, in case they haven't yet.
pub fn ReleaseFolder.sync(self) { @folder.sync() }

// A file with this name has been read, and held this value.
spec fn was_read<T: Json + Owned + Equal>(name: Str, value: T) -> Bool {
  any io.Folder.read(_, file, _) returned contents {
    file == name and json.decode_saved<T>(contents) returns saved and saved == value
  }
}

// Returns none only if nothing has that name.
fn read_saved<T: Json + Owned>(folder: io.Folder, name: Str) -> T? {
  contents = folder.read(name) catch io.Error { reason: :missing, .. } { return none }
  json.decode_saved<T>(contents) catch e { fail Problem.damaged(folder.name_of(name), "{e}") }
}

// Creates a file by exclusive creation, and returns false if the name was taken.
fn create_once(path: Path, folder: io.Folder, name: Str, contents: Str) -> Bool {
  claim before Staged.take_name(staged, into, to) {
    staging.was_written(staged)
      and staged.contents == contents
      and identical(into, folder)
      and to == name
  }

  claim if succeeds {
    last Staged.take_name returned is_created and result == is_created
  }

  staging.with_staged(path, contents, staged => staged.take_name(folder, name))
}

// What's staged for a release, a policy or a district is read back as the same value.
pub proof fn reads_back(
  contents: Str,
  file: Str,
  release: Release,
  terms: Terms,
  district: AddedDistrict,
) {
  require file == contents + "\n"
  claim if json.spells(contents, release) { json.decode_saved<Release>(file) == release }
  claim if json.spells(contents, terms) { json.decode_saved<Terms>(file) == terms }
  claim if json.spells(contents, district) { json.decode_saved<AddedDistrict>(file) == district }
}
