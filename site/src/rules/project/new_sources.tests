import ../../example { plain }
import ../episode { Origins }

test "the breaks are thrown away just when the lists are new" {
  last = plain(shots: "5:00").sources
  from_master = Origins { shots: :master }
  (sources, is_new) = each(
    (Sources { ..last, title: "Second try", length: "9:00" }, false),
    (Sources { ..last, start: "01:00:00:00" }, false),
    (Sources { ..last, origins: from_master }, false),
    (Sources { ..last, start: "01:00:00:00", origins: from_master, shots: "1:05:00" }, false),
    (Sources { ..last, start: "00:00:10:00", origins: from_master }, true),
    (Sources { ..last, shots: "00:05:00:00" }, true),
    (Sources { ..last, music: "1:00 2:00" }, true),
    (Sources { ..last, rate: :film }, true),
    (Sources { ..last, rate: :film, start: "01:00:00:00" }, true),
  )
  project = Project { ..plain(), sources: last, breaks: [at(6000, 0)] }
  expect edited(project, sources).breaks == if is_new { [] } else { project.breaks }
}
