// Damage to the record of cleared classes.
import test_tabs { BrowserTab, css, open_tab, wait }
import ../helpers/page { already_met, is_afresh, is_warned, lost_marks, question }
import ../helpers/saves { answer_last_call, go_to_welcome, saved_classes }
import ../helpers/teacher { all_right, clear_marks, finish, teach_class }

with test_tabs

type Damage = wrong_letter | cut_short

fn damage_cleared_record(tab: BrowserTab, damage: Damage) {
  saved = tab.stored(:local, "career") else panic("the clearing was saved")
  (marks, some(record)) = saved.cut_text("cleared") else panic("it has a record")
  tab.store(:local, "career", match damage {
    :wrong_letter => "{marks}cleared{record.replace("small", "smxll")}"
    :cut_short => saved[..saved.size - 5]
  })
}

test "damage to the record of cleared classes brings no notice, and costs no marks" {
  set_time_limit(120s)
  damage = each(Damage.wrong_letter, :cut_short)
  tab = open_tab("/")
  finish(tab, ["small-2"])
  tab.click("Staff room")
  clear_marks(tab, "1 class")
  whole = tab.stored(:local, "career")
  damage_cleared_record(tab, damage)
  tab.visit("/")
  expect is_afresh(tab)
  tab.visit("/?class=small-2")
  expect tab.is_visible(already_met)

  tab.store(:local, "career", whole)
  finish(tab, ["small-3"])
  tab.visit("/?class=medium-4")
  _ = teach_class(tab, "{all_right} 0000 0000")
  tab.click("Staff room")
  saved = tab.stored(:local, "career") else panic("the classes were saved")
  damage_cleared_record(tab, damage)
  tab.visit("/")
  tab.click("Clear my marks")
  expect question(tab) == ["Clear the marks of 2 classes?"] and tab.texts(css(".loss")) == []

  tab.store(:local, "career", saved.replace("medium", "mxdium"))
  tab.visit("/")
  expect tab.texts(css(".loss")) == [lost_marks]
  tab.click("Clear my marks")
  expect question(tab) == ["Clear the marks of 1 class?"]
}

test "damage to the record of cleared classes costs no unsaved marks, and hides no clearing" {
  set_time_limit(120s)
  tab = open_tab("/")
  saved = `{"classes":[],"has_untold_loss":false,"cleared":[{"number":2,"size":"small"}]}`
  tab.store(:local, "career", saved)
  answer_last_call(tab, 1, true)
  wait(2s)

  // The last is what's left if the record is damaged, and then small-3 is finished and cleared.
  (good, bad, is_clearing) = each(("small", "smxll", false), ("2", "7", false), ("2", "3", true))
  tab.store(:local, "looks", `{"classes":[{"number":3,"size":"small"}]}`, is_heard: false)
  tab.store(:local, "career", saved.replace(good, bad))
  expect is_warned(tab) != is_clearing

  go_to_welcome(tab)
  expect tab.texts(css(".loss")) == []
  answer_last_call(tab, 4, false)
  expect saved_classes(tab) == if is_clearing { [4] } else { [1, 4] }
}
