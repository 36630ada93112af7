import ./design_helpers { design_for }

test "the machine's page has a thin black line for each letter, the porthole and the outline" {
  (text, letters) = each(("I", 1), ("GOOD NIGHT EARTH", 14), ("THANK YOU FOR LISTENING", 20))
  design = design_for(text, each(Paper.all))
  page = cuts_page(design)
  expect face_cuts(design).size == letters + 2
  expect page.count(` Z" fill="none" stroke="#000000" stroke-width="1"/>`) == letters + 2
  expect page.count("<path ") == letters + 2
  expect page.lines()[0] == face_sheet(design).lines()[0]  // This has the page's size and scale.
}

test "the machine cuts sheet 1's windows, then its porthole, and last its outline" {
  design = design_for("GOOD NIGHT EARTH", :a4)
  sheet_1 = face_sheet(design)
  cuts = face_cuts(design)
  for i, hole in cuts[..15] {
    expect (hole.left, hole.top) == (150, 70)
    expect sheet_1.contains("<path class=\"window\" d=\"{hole.path}\"")
    expect hole.path.contains(" A") == (i == 14)
  }

  corners = "0,80 80,0 2400,0 2750,0 2830,80 2830,1780 2750,1860 2400,1860 80,1860 0,1780"
  expect cuts[15] == Cut { left: 70, top: 70, path: "M{corners} Z" }
  expect sheet_1.contains("<polygon class=\"cut\" points=\"{corners}\"")
}
