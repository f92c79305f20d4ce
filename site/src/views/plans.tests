import test_tabs { css, open_tab }
import ../example { acts, enter, open_example }

with test_tabs

test "changing a plan places its breaks again, and Undo takes that back" {
  tab = open_example()
  expect acts(tab, 0) == "5:00 5:00" and acts(tab, 1) == "2:30 2:30 2:30 2:30"
  expect tab.texts(css("[aria-label=Plans] .entry .hint")) == ["0:20 of ads", "1:30 of ads"]
  expect tab.is_disabled("Undo")

  enter(tab, "Longest act of Heavy", "5")
  expect tab.value("Longest act of Heavy") == "5:00"
  enter(tab, "Breaks of Heavy", "1")
  expect acts(tab, 1) == "5:00 5:00"
  tab.click("Undo")
  expect acts(tab, 1) == "2:30 2:30 2:30 2:30" and tab.value("Breaks of Heavy") == "3"
  tab.click("Redo")
  expect acts(tab, 1) == "5:00 5:00" and tab.is_disabled("Redo")
}

test "an entry that makes no sense is put back, with the reason" {
  (field, typed, kept, reason) = each(
    ("Breaks of Light", "13", "1", "A plan has from 1 to 12 breaks."),
    ("Ad seconds of Light", "", "20", "A break lasts from 1 to 600 seconds."),
    (
      "Shortest act of Light",
      "3:75",
      "3:20",
      "Write an act's length in minutes and seconds, as 7:30.",
    ),
    ("Name of Light", " ", "Light", "A plan needs a name."),
    ("Name of Light", "Heavy", "Light", "Another plan has that name."),
  )
  tab = open_example()
  enter(tab, field, typed)
  expect tab.value(field) == kept and tab.is_visible(reason) and tab.is_disabled("Undo")
}

test "there can be from one to four plans" {
  tab = open_example()
  tab.click("Add a heavier plan")
  tab.click("Add a heavier plan")
  expect tab.count(css("[data-plan='3'] .handle")) == 5 and tab.is_disabled("Add a heavier plan")
  expect acts(tab, 1) == "2:30 2:30 2:30 2:30"
  for name in ["Plan 3", "Light", "Plan 4"] { tab.click("Remove {name}") }
  expect acts(tab, 0) == "2:30 2:30 2:30 2:30" and tab.is_disabled("Remove Heavy")
}

test "the work outlasts a reload, and Undo can't erase another tab's" {
  first = open_example()
  enter(first, "Ad seconds of Light", "45")
  second = open_tab("/")
  enter(second, "Name of Heavy", "Free")
  expect first.value("Name of Free") == "Free" and first.is_disabled("Undo")
  first.reload()
  expect first.texts(css("[aria-label=Plans] .entry .hint")) == ["0:45 of ads", "1:30 of ads"]
}
