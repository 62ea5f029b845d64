// Saves a folder of builds. This is the only module that changes the disk.
import file_changes { PendingFile, SaveBatch, SaveOptions }
import io
import ./build { Build }
import ./bytecode { uses_only }
import ./catalog { Generation }
import ./image

// A save can also fail with a plain `io.Error`, which leaves the old builds as they were.
pub type SaveError = would_overwrite(input: Path) | partly_saved(io.Error)

pub fn SaveError.message(self) -> Text {
  match self {
    :would_overwrite(input) => "{input}: a build would overwrite this input"
    :partly_saved(cause) => "{cause.unquoted()}; some builds may have been replaced, and others not"
  }
}

pub spec fn are_builds_of(builds: [Build], generations: [Generation]) -> Bool {
  builds.size == generations.size
    and every i, made in builds { made.supported == generations[i].supported }
}

// `inputs` are the files that no build may overwrite.
pub fn save_all(folder: Path, generations: [Generation], builds: [Build], inputs: [Path]) {
  // Nothing is saved unless every generation has a build of its own.
  proved require are_builds_of(builds, generations)

  claim never uses files except [
    files.read,
    io.Folder.open_or_create,
    check_places,
    file_changes.save_many,
    stage_builds,
  ]

  claim file_changes.save_many.calls.size <= 1
  claim before file_changes.save_many(_) { check_places(_, generations) returned _ }
  claim if succeeds { stage_builds returned _ }
  claim before io.Folder.open_or_create(path) { identical(path, folder) }
  claim before stage_builds(_, into, staged_generations, staged_builds) {
    staged_generations == generations
      and identical(staged_builds, builds)
      and any io.Folder.open_or_create(_) returned opened { identical(opened, into) }
  }

  for generation in generations {
    path: Path = "{folder}/{file_name(generation)}"
    if io.exists(path) and inputs.any(input => io.is_same_file(input, path)) {
      fail SaveError.would_overwrite(path)
    }
  }

  opened = io.Folder.open_or_create(folder)
  check_places(opened, generations)
  file_changes.save_many((edit batch) => {
    stage_builds(edit batch, opened, generations, builds)
  }) catch e {
    if not e.may_be_partly_done { fail e }
    fail SaveError.partly_saved(e)
  }
}

const save_options = SaveOptions { mode: 0o666 }

// A batch puts its files in place whenever it's full, before it has seen what's in the later ones'
// way. So this starts each save and drops it, which fails just as the real one would.
fn check_places(folder: io.Folder, generations: [Generation]) {
  claim never uses files except [file_changes.with_uncommitted_file_in]
  claim never uses PendingFile.commit
  claim never uses PendingFile.commit_unsynced

  for generation in generations {
    file_changes.with_uncommitted_file_in(folder, file_name(generation), save_options, _ => {})
  }
}

fn stage_builds(
  edit batch: SaveBatch,
  folder: io.Folder,
  generations: [Generation],
  builds: [Build],
) {
  proved require are_builds_of(builds, generations)

  // Each generation gets one file, in which a terminal finds only instructions that it understands.
  claim never uses files except [stage_file]
  claim if succeeds { stage_file.calls.size == generations.size }
  claim before stage_file(_, into, name, bytes) {
    i = stage_file.calls.size
    i < generations.size
      and identical(into, folder)
      and name == "{generations[i].name}.tbc"
      and bytes == builds[i].bytes
      and if image.decode(bytes) returns loaded {
        every routine in loaded.routines { uses_only(routine.code, generations[i].supported) }
      }
  }

  for i, made in builds {
    invariant stage_file.calls.size == i

    stage_file(edit batch, folder, file_name(generations[i]), made.bytes)
  }
}

// A claim can't see what a closure passes on, so this takes the bytes as an argument.
fn stage_file(edit batch: SaveBatch, folder: io.Folder, name: Str, bytes: [u8]) {
  claim never uses files except [SaveBatch.stage]
  claim SaveBatch.stage.calls.size <= 1
  claim if succeeds { SaveBatch.stage returned _ }
  claim before SaveBatch.stage(_, into, staged, _, _) { identical(into, folder) and staged == name }

  batch.stage(folder, name, save_options, add => add(bytes))
}

fn file_name(generation: Generation) -> Text { "{generation.name}.tbc" }
