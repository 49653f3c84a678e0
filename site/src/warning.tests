// The warning that a save failed.
import random
import sim
import test_tabs { BoundingBox, BrowserTab, css, open_tab, role, wait }
import ./clerk { anns_report, file_lines, open_line, reopened, report_on }
import ./player { begin_overtime, earn_another, file_signs, next_sign, play, seated, text_of }
import ./rules/inspectors { steady_filings }
import ./ruler { is_in_window }

with test_tabs

fn warnings(tab: BrowserTab) -> Int {
  tab.texts(role(:alert)).count(text => text.contains("couldn't be saved on this device"))
}

fn desk_parts(tab: BrowserTab) -> List<BoundingBox> {
  tab.bounding_boxes(css(".rule, .place, .tray, .desk header button, .tally"))
}

fn scroll_down_and_tap(tab: BrowserTab, label: Str) {
  tab.scroll_by(css(".certificate h1"), 0.0, tab.bounding_box(label).y - 100.0)
  tab.tap(label)
}

test "with a warning waiting, every shift's desk is just where it is with room in the store" {
  set_time_limit(3m)
  (width, height) = each((740, 320), (568, 270), (360, 640), (1366, 650))
  (tab, roomy) = (anns_report(), anns_report(browser: "roomy"))
  tab.set_storage_full(true)

  // A name brings the same warning as a certificate, and much sooner.
  if width == 740 { earn_another(tab) } else { tab.type("Your name", "Anna") }
  expect warnings(tab) == 1

  for each_tab in [roomy, tab] {
    each_tab.resize(width, height)
    scroll_down_and_tap(each_tab, "Inspect again")
    wait(1s)
    each_tab.tap("Ready")
  }

  _ = next_sign(roomy)
  expected = desk_parts(roomy)
  roomy.close()
  expect expected.size == 8
  for box in expected { expect is_in_window(box, width, height) }

  for first in [1, 26, 51] {
    _ = next_sign(tab)
    expect desk_parts(tab) == expected and warnings(tab) == 0
    if first == 51 { break }
    file_signs(tab, first, first + 24)
    wait(1s)
    expect warnings(tab) == 1
    tab.tap("Ready")
  }
}

// The page's styles change at several of these.
const widths: List<Int> = [320, 385, 481, 568, 577, 740, 1366]
const heights: List<Int> = [270, 289, 320, 385, 465, 480, 561, 609]

type Scene = first_card | overtime_card | shift | pause | tea_break | graduation

fn go_to(tab: BrowserTab, scene: Scene) {
  match scene {
    :overtime_card => tab.click("Work overtime")
    :graduation => for label in ["Back to the lobby", "Start with training"] { tab.click(label) }
    else => tab.click("Inspect again")
  }

  if scene is :first_card | :overtime_card { return }
  tab.press("space")
  if scene is :tea_break | :graduation {
    file_signs(tab, 1, if scene == :tea_break { 25 } else { 12 })
  }

  if scene == :pause { tab.press("escape") }
  wait(1s)
}

test "in any window, a warning moves nothing on the desk, and covers none of a card's buttons" {
  set_time_limit(3m)
  scene = each(Scene.all)
  (tab, roomy) = (anns_report(), anns_report(browser: "roomy"))
  tab.set_storage_full(true)
  for each_tab in [roomy, tab] {
    each_tab.type("Your name", "WWWWWWWWW ".repeat(3))
    go_to(each_tab, scene)
  }

  for width in widths {
    for height in heights {
      if width < 568 and height < 480 { continue }
      for each_tab in [roomy, tab] { each_tab.resize(width, height) }

      // A page that's any taller could be scrolled.
      expect tab.bounding_box(css("html")) == roomy.bounding_box(css("html"))
      expect desk_parts(tab) == desk_parts(roomy)
      expect warnings(tab) == if scene == :shift { 0 } else { 1 }
      if scene == :shift { continue }

      warning = tab.bounding_box(role(:alert))
      expect is_in_window(warning, width, height)
      buttons = tab.bounding_boxes(css(".interval button, .desk header button"))
      expect buttons.size == 4 and not buttons.any(button => button.overlaps(warning))
    }
  }
}

fn dismiss_the_one_warning(tab: BrowserTab) {
  expect warnings(tab) == 1
  tab.click("Dismiss")
  expect warnings(tab) == 0
}

test "each round and name that can't be saved brings the warning, though the last was dismissed" {
  set_time_limit(4m)
  tab = anns_report()
  tab.set_storage_full(true)
  for _ in 0..2 {
    earn_another(tab)
    dismiss_the_one_warning(tab)
  }

  tab.type("Your name", "Bo")
  dismiss_the_one_warning(tab)
  _ = begin_overtime(tab)
  file_signs(tab, 1, 75)
  wait(100ms)
  expect tab.is_visible("Filed") and warnings(tab) == 0
  wait(1s)
  dismiss_the_one_warning(tab)

  tab.set_storage_full(false)
  earn_another(tab)
  expect warnings(tab) == 0
  tab.reload()
  expect file_lines() == "Bo | 2 of 2 rounds count | Bo | Ann | Ann"
}

type Step = fill | make_room | dismiss | sign | toggle_sound | earn

test "whatever is saved or dismissed, there's one warning just while a new failure stands" {
  set_time_limit(3m)
  var rng = random.new(each(1..=3))
  tab = anns_report()
  var is_full = false, has_file_failed = false, has_sound_failed = false
  for count in 1..=50 {
    // A round takes long, so there's just one.
    step = if count == 25 { Step.earn } else { Step.all[rng.below(Step.all.size - 1)] }
    match step {
      :fill | :make_room => {
        is_full = step == :fill
        tab.set_storage_full(is_full)
      }
      :dismiss => {
        if has_file_failed or has_sound_failed { tab.click("Dismiss") }
        (has_file_failed, has_sound_failed) = (false, false)
      }
      :sign => {
        // It doesn't even flash up for a save that works.
        may_warn = is_full or has_file_failed or has_sound_failed
        sim.always(() => may_warn or warnings(tab) == 0, () => tab.type("Your name", "No. {count}"))
        has_file_failed = is_full
      }
      :toggle_sound => {
        for target in ["Inspect again", css("header .icon")] { tab.click(target) }
        has_sound_failed = tab.stored(:local, "sound") != "{tab.is_visible("Mute")}"
        tab.click("Leave")
        open_line(tab, 1)
      }
      :earn => {
        earn_another(tab)
        has_file_failed = is_full
      }
    }

    wait(1s)
    expect warnings(tab) == Int(has_file_failed or has_sound_failed)
  }
}

test "Space on Dismiss takes the warning away, and doesn't begin the shift" {
  tab = anns_report()
  tab.set_storage_full(true)
  tab.type("Your name", "Anna")
  tab.click("Inspect again")
  tab.press_in("Dismiss", "space")
  expect warnings(tab) == 0 and tab.is_visible("Ready")
}

test "a report's button that gets the focus isn't left under the warning" {
  tab = anns_report()
  tab.set_storage_full(true)
  tab.type("Your name", "Anna")
  button = tab.bounding_box("Work overtime")
  tab.resize(1280, (button.y + button.height).to_int_clamped(0, 2000) + 20)
  expect tab.bounding_box(css(".actions")).overlaps(tab.bounding_box(role(:alert)))
  tab.press_in("Your name", "tab")
  wait(1s)
  expect tab.is_focused("Work overtime")
  expect not tab.bounding_box(css(".actions")).overlaps(tab.bounding_box(role(:alert)))
}

test "a tab keeps its warning, though another has replaced its name or saved it" {
  set_time_limit(3m)
  (first, second) = (anns_report(), reopened())
  first.set_storage_full(true)
  first.type("Your name", "Anna")
  second.type("Your name", "Bo")
  for tab in [first, second] { expect tab.value("Your name") == "Bo" and warnings(tab) == 1 }

  first.set_storage_full(false)
  earn_another(first)
  expect warnings(first) == 0 and warnings(second) == 1
  expect file_lines() == "Bo | Bo"
}

test "with a full store, a certificate comes with a warning, and is saved along with the next" {
  set_time_limit(6m)
  tab = seated()
  tab.set_storage_full(true)
  _ = play(tab, reading_ms: 40)
  expect text_of(tab, ".delay") == "+40 ms | +130 ms"
  expect tab.has_text(role(:alert), "couldn't be saved on this device")
  other = open_tab("/")
  expect other.count(css(".personnel")) == 0

  tab.set_storage_full(false)
  earn_another(tab, reading_ms: 150)
  expect tab.count(role(:alert)) == 0
  other.reload()
  expect text_of(other, ".personnel tbody button") == "Incurable Reader | Occasional Glancer"
}

test "no message shows while signs are being timed, and a warning is back at the next break" {
  set_time_limit(2m)
  tab = report_on([steady_filings(1)])
  tab.set_storage_full(true)
  tab.type("Your name", "Jo")
  tab.click("Copy result")
  tab.click("Inspect again")
  expect tab.screen().contains("couldn't be saved") and tab.screen().contains("has been copied")

  tab.click("Ready")
  expect tab.texts(css("body")) == tab.texts(css(".desk"))
  _ = next_sign(tab)
  expect tab.texts(css("body")) == tab.texts(css(".desk"))
  tab.press("escape")
  expect tab.screen().contains("couldn't be saved")
}

test "the warning doesn't lie over a tray while a sign is up" {
  tab = open_tab("/")
  tab.resize(844, 390)
  tab.set_storage_full(true)
  tab.click("Begin inspection")
  tab.click("Mute")
  expect tab.is_visible(css(".save-warning"))
  tab.click("Ready")
  _ = next_sign(tab)
  tray = tab.bounding_box(css(".tray-left"))
  expect tab.bounding_boxes(css(".tray-left, .save-warning")).filter(box => box.overlaps(tray))
    == [tray]
}
