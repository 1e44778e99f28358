// Classes that there's no room to save as met.
import test_tabs { BrowserTab, css, open_tab }
import ../helpers/page { already_met, is_met, is_warned }
import ../helpers/saves { TabNumber, saved_looks }
import ../helpers/teacher { all_right, learn_class }
import ../rules/invitation { code_for }

with test_tabs

// Returns the name of the first pupil.
fn begin_and_leave(tab: BrowserTab) -> ignorable Text {
  tab.click("Meet the class")
  name = tab.texts(css("h1"))[0]
  for button in ["Staff room", "Leave"] { tab.click(button) }
  name
}

test "once there's room, a tab remembers the classes that it couldn't, along with another tab's" {
  tab = open_tab("/?class=small-417")
  tab.set_storage_full(true)
  tab.click("6 pupils")
  begin_and_leave(tab)
  expect not is_warned(tab)
  tab.set_storage_full(false)
  begin_and_leave(open_tab("/?class=small-2"))
  expect begin_and_leave(tab) == "Gus"

  expect is_met("small-417") and is_met("small-2")
  expect saved_looks(tab).count(id => id.size == :medium and is_met(code_for(id))) == 1
}

test "a class that began with no room, and ends with some, stays met without its marks" {
  tab = open_tab("/?class=small-417")
  tab.set_storage_full(true)
  tab.click("Meet the class")
  tab.set_storage_full(false)
  learn_class(tab).answer(all_right)
  tab.click("Staff room")
  tab.store(:local, "career", "chalk dust")
  expect is_met("small-417")
}

// Every tab has the same link, and choosing another size gives a class that nobody else gets.
type Choice = follow_link | choose_another | reload
data Visit { tab: TabNumber, choice: Choice, is_full: Bool }
type Visits = List<Visit> where it.size <= 8

test "whatever fails in any tab, a class that's begun is met once there's room" (visits: Visits) {
  set_time_limit(120s)
  linked = 417
  tabs = List.filled_by(3, _ => open_tab("/?class=small-{linked}"))

  // The classes that weren't the link's are known here by the number of their visit.
  var saved = Set<Int>(), unsaved = List.filled(3, List<Int>())
  for index, visit in visits {
    tab = tabs[visit.tab]
    earlier = saved_looks(tab)
    tab.set_storage_full(visit.is_full)
    if visit.choice == :reload {
      tab.reload()
      unsaved[visit.tab] = []
    } else {
      is_invited = not saved.has(linked) and not unsaved[visit.tab].has(linked)
      if visit.choice == :choose_another { tab.click("6 pupils") }
      begin_and_leave(tab)
      unsaved[visit.tab].push(
        if visit.choice == :follow_link and is_invited { linked } else { index }
      )
      if not visit.is_full {
        for class in replace(edit unsaved[visit.tab], []) { saved.add(class) }
      }
    }

    tab.set_storage_full(false)
    looks = saved_looks(tab)
    expect looks.size == saved.size and looks.starts_with(earlier)
    for number, shown in tabs {
      expect shown.is_visible(already_met) == (saved.has(linked) or unsaved[number].has(linked))
      expect not is_warned(shown)
    }
  }
}
