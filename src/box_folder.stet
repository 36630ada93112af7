// Saves a box, so that its folder never mixes two boxes or loses a picture of the user's.
import file_changes
import file_trees
import io
import ./box_file { BoxFile, Drawings }
import ./layout { Design }
import ./preview

// Something of the user's has the name of one of the box's pictures.
pub data OwnPicture { path: Text }

pub fn save(design: Design, path: Path, with_cuts: Bool) {
  replace_together(path, box_file.drawings(design, with_cuts))
}

// The old sheets go last. If a run is cut short, they tell the next one that the pictures beside
// them are a box's.
const removal_order: List<BoxFile> = BoxFile.all.reversed()

pub proof fn the_sheets_go_last(earlier: Size, later: Size) {
  require earlier < later < removal_order.size
  claim if removal_order[earlier].kind is :sheet { removal_order[later].kind is :sheet }
}

// Files from two boxes look alike and don't fit together, so the old files all go before any new
// one takes its name. The new ones are written first, so that a full disk leaves the old box.
fn replace_together(path: Path, drawings: Drawings) {
  folder = io.Folder.open_or_create(path)
  _lock = folder.lock()
  spare_own_pictures(folder)
  file_changes.save_many(batch => {
    options = file_changes.SaveOptions { mode: 0o666 }
    for file, svg in drawings {
      batch.stage(folder, file.file_name, options, add => add(svg))
    }

    for file in removal_order {
      if drawings.has(file) { folder.remove(file.file_name) } else { remove_leftover(folder, file) }
    }
  })
}

// The pictures have common names, so where there's no sheet they may well be the user's.
fn spare_own_pictures(folder: io.Folder) {
  for sheet in box_file.of_kind(:sheet) {
    if folder.stat(sheet.file_name) is some(found) and found.kind is not :folder { return }
  }

  for picture in box_file.of_kind(:picture) {
    name = picture.file_name
    found = folder.stat(name) else continue
    is_ours = found.kind is :file
      and folder.open(name).reader(max_bytes: preview.mark_within).read_all().contains(preview.mark)
    if not is_ours { fail OwnPicture { path: folder.name_of(name) } }
  }
}

// Removes a file that the new box lacks, as an old box's cuts would ruin the new face. Any draft of
// it that a killed run left goes too, which otherwise only its next save would tidy up.
fn remove_leftover(folder: io.Folder, file: BoxFile) {
  for name in folder.list_names() {
    is_draft = name.starts_with(".{file.file_name}.") and file_trees.is_unfinished(name)
    if name != file.file_name and not is_draft { continue }
    if folder.stat(name) is some(found) and found.kind is not :folder { folder.remove(name) }
  }
}
