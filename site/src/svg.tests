import ./rules/drafts { route }

test "the drawing has the tissue, and each stretch of vessel at its own width" {
  var organ = Organ(List.filled_by(sheet.cell_count, id => if 282 <= id < 296 { 1 } else { 0 }))
  expect organ.add_inlet(route(none, [(0, 0), (100, 0), (200, 50), (300, 50)]))
  for id in 288..296 {
    expect organ.feed(id, if id == 295 { 2 } else { 1 })
  }

  expect of(organ).lines() == [
    `<svg xmlns="http://www.w3.org/2000/svg" width="144mm" height="112mm" viewBox="0 0 18432 14336">`,
    `<path id="tissue" fill="#f8cfbf" transform="scale(64)" d="M288 0v1h-6v-1zM8 1v1h-8v-1z"/>`,
    `<g id="arteries" fill="none" stroke="#b5121b" stroke-linecap="round" stroke-linejoin="round">`,
    `<path stroke-width="20.0" d="M0 0L100 0L200 50"/>`,
    `<path stroke-width="10.0" d="M200 50L300 50"/>`,
    `</g>`,
    `</svg>`,
  ]
}
