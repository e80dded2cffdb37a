// Which of the folder's files are used, and which are left out, going by their names alone.
import ./visits { NameKind, Version }

pub data File { name: Text, kind: NameKind }

// The names of two sheets that both have their visit's highest revision.
pub data Tie { left_out: Text, used: Text }

pub type Inventory {
  pub readonly files: List<File>,
  pub readonly chosen: List<Version>,
  pub readonly ties: List<Tie>,
}
  // Just the versions that no other replaces are chosen, and there's never a second for one visit.
  claim every version in @chosen { is_current(version, @files) }
  claim every file in @files {
    if file.kind is :sheet(version) {
      any used in @chosen { used.visit == version.visit }
    }
  }

  claim every j in 0..@chosen.size {
    every i in 0..j { @chosen[i].visit != @chosen[j].visit }
  }

  // Without a tie, a sheet is only passed over for a higher revision.
  claim if @ties.is_empty() {
    every file in @files {
      if file.kind is :sheet(version) {
        is_current(version, @files) or is_replaced(version, @files)
      }
    }
  }

pub fn Inventory.new(file_names: [Text]) -> Inventory {
  claim result.files == classify_all(file_names)

  files = classify_all(file_names)
  versions = versions_in(files)
  newest = visits.newest(versions)
  chosen = newest.values()
  prove every file in files {
    if file.kind is :sheet(version) {
      versions.has(version) and newest.get(version.visit) is some(used) and chosen.has(used)
    }
  }

  // The version that's used either ties with one that isn't, or has a higher revision.
  prove every version in versions {
    used = newest[version.visit]
    is_current(used, files)
      and if tie_between(version, used) is none { version == used or is_replaced(version, files) }
  }

  ties = versions.filter_map(version => tie_between(version, newest[version.visit]))
  Inventory { files, chosen, ties }
}

fn classify_all(file_names: [Text]) -> List<File> {
  claim is_permutation(result.map(file => file.name), file_names)
  claim every file in result { file.kind == visits.classify(file.name) }

  file_names.sorted().map(name => File { name, kind: visits.classify(name) })
}

fn versions_in(files: [File]) -> List<Version> {
  files.filter_map(file => if file.kind is :sheet(version) { version } else { none })
}

fn tie_between(version: Version, used: Version) -> Tie? {
  is_tie = version.revision == used.revision and version.name != used.name
  if is_tie { Tie { left_out: version.name, used: used.name } } else { none }
}

// No other version of its visit has a higher revision, or the same one and a later name.
spec fn is_current(version: Version, files: [File]) -> Bool {
  (any file in files { file.kind == :sheet(version) }) and every file in files {
    if file.kind is :sheet(other) and other.visit == version.visit {
      (other.revision, other.name[..]) <= (version.revision, version.name[..])
    }
  }
}

// It may have been meant to count, but its name keeps it from being read.
pub spec fn is_left_out(file: File, files: [File]) -> Bool {
  match file.kind {
    :sheet(version) => not is_current(version, files) and not is_replaced(version, files)
    :misnamed(_) => true
    :stake_list | :other | :temporary => false
  }
}

spec fn is_replaced(version: Version, files: [File]) -> Bool {
  any file in files {
    file.kind is :sheet(other)
      and other.visit == version.visit
      and other.revision > version.revision
  }
}
