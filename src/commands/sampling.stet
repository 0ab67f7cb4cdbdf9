// Saves made-up blanks and scans, for the command `sample`.
part of main

fn make_samples(out: Path, options: Sampling) {
  paper = canvas.a4(options.dpi / 100)
  io.make_folders("{out}/blanks")
  io.make_folders("{out}/scans")
  editions = office.editions(options.forms)
  _ = cores.map(editions, edition => {
    form = edition.draw(paper)
    save_once("{out}/blanks/{edition.name()}.pbm", pbm.format(form.sheet.picture()))
    save_once("{out}/blanks/{edition.name()}.boxes", answer_boxes.format(form.boxes()))
  })

  _ = cores.map(List.filled_by(options.pages, i => i + 1), page_number => {
    (name, scan) = office.post(paper, editions, page_number, F64(options.size))
    save_once(
      "{out}/scans/{name}.pbm",
      pbm.format(turning.turned(scan, Turn.all[options.turn / 90])),
    )
  })
}
