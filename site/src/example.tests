// What the tests share: episodes that are small enough to work out by hand, and then the steps that
// an editor takes on the page.
import json
import test_tabs { BrowserTab, css, open_blank_tab }
import ./rules/episode { Origins, Sources }
import ./rules/placement { Break }
import ./rules/plan { ActSeconds, Plan }
import ./rules/project { Project }
import ./rules/span { Span }
import ./rules/timecode { Rate }

// Light breaks at 5:00, and Heavy at 2:30 and 7:30 as well.
pub const example = Project {
  sources: Sources {
    title: "Pilot",
    rate: :pal,
    length: "10:00",
    shots: "1:00\n2:00\n2:30\n3:20\n5:00\n5:40\n7:00\n7:30\n9:00",
    dialogue: "1:50 1:59 Hello.\n2:24 2:27 Who's there?\n2:32 2:35 Only me.\n3:15 3:25 A long story.",
    music: "4:40 4:59 Waltz\n6:50 7:10 Chase",
  },
  plans: [
    Plan { name: "Light", breaks: 1, ad_seconds: 20, shortest_act: 200, longest_act: 400 },
    Plan { name: "Heavy", breaks: 3, ad_seconds: 30, shortest_act: 60, longest_act: 240 },
  ],
  scenes: [Span { start: 13_000, end: 14_000, label: "Finale" }],
}

pub const one_break = Plan {
  name: "Free",
  breaks: 1,
  ad_seconds: 30,
  shortest_act: 200,
  longest_act: 400,
}

// Ten minutes at 25 fps with one break, and nothing else unless it's given.
pub fn plain(
  rate: Rate = :pal,
  length: Str = "10:00",
  start: Str = "",
  shots: Str = "",
  dialogue: Str = "",
) -> Project {
  Project {
    sources: Sources { title: "Pilot", rate, length, start, shots, dialogue },
    plans: [one_break],
  }
}

// The plain episode, with a scene from two to three minutes in and a pin at five.
pub fn with_scene_and_pin(start: Str) -> Project {
  Project {
    ..plain(start: start),
    scenes: [Span { start: 3000, end: 4500, label: "Vigil" }],
    pins: [Break { frame: 7500, tier: 0 }],
  }
}

// At 23.976 fps, this one's timecode is seconds behind the clock by the time of its break.
pub const feature = Project {
  sources: Sources {
    title: "Feature",
    rate: :ntsc_film,
    length: "01:20:00:00",
    shots: "00:38:01:00\n00:40:00:00",
  },
  plans: [Plan { name: "Light", breaks: 1, ad_seconds: 30, shortest_act: 2000, longest_act: 2800 }],
}

// A master that starts at ten hours. Its three breaks are on its three cuts.
pub const mastered = Project {
  sources: Sources {
    title: "Master",
    rate: :pal,
    length: "10:00",
    start: "10:00:00:00",
    shots: "10:02:30:00\n10:05:00:00\n10:07:30:00",
    origins: Origins { shots: :master, dialogue: :master, music: :master },
  },
  plans: [Plan { name: "Free", breaks: 3, ad_seconds: 30, shortest_act: 60, longest_act: 240 }],
}

// It has leader, a dissolve from 01:04:59:00 to 01:05:01:00, and a fade that ends at 01:07:30:00.
pub const pilot_edl = """
  TITLE: Pilot
  FCM: NON-DROP FRAME

  001  LEADER V    C        00:00:00:00 00:00:08:00 00:59:52:00 01:00:00:00
  002  A001   AA/V C        05:00:00:28 05:02:30:28 01:00:00:00 01:02:30:00
  * FROM CLIP NAME: Harbour
  003  A002   V    C        06:00:00:00 06:02:29:00 01:02:30:00 01:04:59:00
  M2   A002   050.0         06:00:00:00
  004  MUSIC  A2   C        00:00:00:00 00:00:40:00 01:03:00:00 01:03:40:00
  005  A002   V    C        06:02:29:00 06:02:29:00 01:04:59:00 01:04:59:00
  005  A003   V    D    050 07:00:00:00 07:02:30:00 01:04:59:00 01:07:29:00
  006  A003   V    C        07:02:30:00 07:02:30:00 01:07:29:00 01:07:29:00
  006  BL     V    D    025 00:00:00:00 00:00:03:00 01:07:29:00 01:07:32:00
  007  A004   B    C        08:00:00:00 08:02:28:00 01:07:32:00 01:10:00:00
  """

// The plain episode, cut as that EDL says, with these limits on its acts.
pub fn with_dissolves(shortest: ActSeconds, longest: ActSeconds, dialogue: Str = "") -> Project {
  Project {
    ..plain(start: "01:00:00:00", shots: pilot_edl, dialogue: dialogue),
    plans: [Plan { ..one_break, shortest_act: shortest, longest_act: longest }],
  }
}

pub fn open_example(project: Project = example) -> BrowserTab {
  tab = open_blank_tab()
  tab.store(:local, "project", json.encode(project))
  tab.visit("/")
  tab
}

pub fn enter(tab: BrowserTab, field: Str, text: Str) {
  tab.type(field, text)
  tab.press("enter")
}

// The lengths of a plan's acts, as its lane shows them.
pub fn acts(tab: BrowserTab, plan: Int) -> Text {
  tab.texts(css("[data-plan='{plan}'] .act")).join(" ")
}

pub fn protect(tab: BrowserTab, name: Str, from: Str, to: Str) {
  tab.type("Scene", name)
  tab.type("From", from)
  enter(tab, "To", to)
}

// What a scene's two fields read.
pub fn scene_times(tab: BrowserTab, name: Str) -> Text {
  "{tab.value("Start of {name}")} to {tab.value("End of {name}")}"
}

// The timecode that's being looked at.
pub fn cursor_time(tab: BrowserTab) -> Text { tab.texts(css(".clocks dd"))[0] }

// Types a time into Go to, and returns the timecode that's then being looked at.
pub fn look_at(tab: BrowserTab, time: Str) -> Text {
  enter(tab, "Go to", time)
  cursor_time(tab)
}

// Changes one field of the episode's dialog, and presses the button that saves it.
pub fn save_field(tab: BrowserTab, field: Str, text: Str) {
  tab.click("Edit the lists")
  tab.type(field, text)
  tab.click("Place the breaks")
}

// Drops an EDL on the open dialog, which is much quicker than typing it.
pub fn drop_edl(tab: BrowserTab, text: Str = pilot_edl) {
  tab.add_file("pilot.edl", "text/plain", text.bytes)
  tab.drop_files(css(".list-field"), ["pilot.edl"])
}

pub fn cue_sheet_file(tab: BrowserTab) -> Text { exported(tab, "Cue sheet (CSV)") }

pub fn playlist_file(tab: BrowserTab) -> Text { exported(tab, "Playlist (JSON)") }

pub fn cue_points_file(tab: BrowserTab) -> Text { exported(tab, "Cue points (whole seconds)") }

// The file that an item of the Export menu gives, or "" if it gives none.
fn exported(tab: BrowserTab, item: Str) -> Text {
  earlier_files = tab.downloads().size
  tab.click("Export")
  tab.click(item)
  tab.downloads().get(earlier_files)?.text() else ""
}

// Returns the copy's text.
pub fn save_copy(tab: BrowserTab) -> Text {
  tab.click("Project")
  tab.click("Save a copy")
  tab.press("escape")
  tab.downloads().last()?.text() else ""
}

pub fn open_copy(tab: BrowserTab, text: Str) {
  tab.add_file("copy.json", "application/json", text.bytes)
  if not tab.is_visible("Open the sample") { tab.click("Project") }  // A refusal leaves it open.
  tab.type(css(".project-menu input"), "copy.json")
}

pub fn open_sample(tab: BrowserTab) {
  tab.click("Project")
  tab.click("Open the sample")
}
