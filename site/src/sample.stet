// The job that a first visit shows.
import ./job { Job }
import ./rules/brief { Brief, Link }
import ./rules/figure { Figure, Kind, Lettering, Number }
import ./rules/geometry { Length }

const views: List<(Text, Kind, Length, Length, Lettering)> = [
  ("Orrery, assembled", :perspective, 230.0, 290.0, 5.0),
  ("Drive train", :mechanism, 200.0, 130.0, 5.0),
  ("Drive train, on line 3–3", :section, 200.0, 95.0, 5.0),
  ("Main arbor", :exploded, 370.0, 105.0, 5.0),
  ("Main arbor, on its axis", :section, 370.0, 85.0, 5.0),
  ("Sun column", :section, 85.0, 300.0, 4.5),
  ("Mercury wheels", :mechanism, 100.0, 80.0, 4.5),
  ("Venus wheels", :mechanism, 100.0, 85.0, 4.5),
  ("Mars wheels", :mechanism, 100.0, 90.0, 4.5),
  ("Orrery with one planet", :perspective, 180.0, 150.0, 4.0),
  ("Foot", :section, 80.0, 75.0, 4.0),
  ("Levelling wheels", :mechanism, 80.0, 85.0, 4.0),
  ("Motor controller", :diagram, 300.0, 180.0, 4.0),
  ("Finding a date", :flowchart, 125.0, 290.0, 4.0),
  ("Moon carrier", :exploded, 70.0, 260.0, 4.0),
  ("Moon wheels", :mechanism, 190.0, 120.0, 4.0),
  ("Tilt bearing, free", :section, 90.0, 100.0, 4.0),
  ("Tilt bearing, clamped", :section, 90.0, 105.0, 4.0),
  ("Calendar train", :mechanism, 310.0, 100.0, 4.0),
  ("Drift without correction", :graph, 145.0, 75.0, 4.0),
  ("Drift with correction", :graph, 150.0, 75.0, 4.0),
  ("Slip clutch", :exploded, 200.0, 90.0, 4.0),
  ("Slip clutch, engaged", :section, 130.0, 80.0, 4.0),
  ("Clutch torque", :graph, 160.0, 80.0, 4.0),
  ("Position sensor", :diagram, 180.0, 110.0, 4.0),
  ("Second embodiment", :perspective, 140.0, 130.0, 4.0),
  ("Calibration", :flowchart, 100.0, 270.0, 4.0),
  ("Crank pinion", :mechanism, 85.0, 80.0, 4.0),
  ("Crank hub", :section, 85.0, 70.0, 4.0),
  ("Pocket embodiment", :perspective, 85.0, 90.0, 4.0),
]

pub fn sample_job() -> Job {
  figures = List.filled_by(views.size, index => {
    (title, kind, width, height, lettering) = views[index]
    number = Number { whole: index + 1 }
    Figure {
      id: number.whole,
      number,
      title,
      kind,
      width,
      height,
      lettering,
      stays_upright: kind is :flowchart,
    }
  })

  links: List<Link> = [
    Link { bond: :sheet, ids: [2, 3] },
    Link { bond: :sheet, ids: [17, 18] },
    Link { bond: :scale, ids: [2, 3] },
    Link { bond: :scale, ids: [4, 5] },
    Link { bond: :scale, ids: [7, 8, 9, 16] },
    Link { bond: :scale, ids: [17, 18] },
    Link { bond: :scale, ids: [20, 21] },
  ]

  var job = Job(title: "Motorized orrery (sample)")
  job.redo(Brief { figures, links }) catch _ { panic("the sample can't be arranged") }
  job
}
