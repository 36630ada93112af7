// The files that a box has, and what's drawn in each.
import ./layout { Design }
import ./preview
import ./sheets

// Every box has its sheets and its pictures. It has the cuts only if they're asked for.
pub type Kind = sheet | picture | cuts

pub table BoxFile | file_name: Str  | kind: Kind {
  face            | "1-face.svg"    | :sheet
  sky             | "2-sky.svg"     | :sheet
  probe           | "3-probe.svg"   | :sheet
  stand           | "4-stand.svg"   | :sheet
  preview         | "preview.svg"   | :picture
  opening         | "opening.svg"   | :picture
  cuts            | "face-cuts.svg" | :cuts
}

// The files of one box, each with its SVG.
pub type Drawings = Map<BoxFile, Text>

pub fn of_kind(kind: Kind) -> List<BoxFile> { BoxFile.all.filter(file => file.kind == kind) }

pub fn drawings(design: Design, with_cuts: Bool) -> Drawings {
  wanted = BoxFile.all.filter(file => with_cuts or file.kind is not :cuts)
  Map.of(wanted, file => (file, draw(file, design)))
}

fn draw(file: BoxFile, design: Design) -> Text {
  match file {
    :face => sheets.face_sheet(design)
    :sky => sheets.sky_sheet(design)
    :probe => sheets.probe_sheet(design)
    :stand => sheets.stand_sheet(design)
    :preview => preview.stages(design)
    :opening => preview.animation(design)
    :cuts => sheets.cuts_page(design)
  }
}
