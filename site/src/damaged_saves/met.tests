// Damage to the list of classes that have been met.
import test_tabs { css, open_tab }
import ../helpers/page { already_met }
import ../helpers/teacher { learn_class }

with test_tabs

test "damage to the record of one look gives no second look at another class" {
  tab = open_tab("/?class=small-417")
  damaged = each(`{"number":0,"size":"small"}`, `{"number":5,"si`, "null")
  tab.store(:local, "looks", `{"classes":[` + damaged + `,{"number":417,"size":"small"}]}`)
  expect tab.texts(css(".invitation")) == [already_met]
}

test "a link gives its class even if the storage is damaged and full" {
  tab = open_tab("/?class=small-417")
  tab.store(:local, "looks", "chalk dust")
  tab.set_storage_full(true)
  tab.click("Meet the class")
  expect learn_class(tab).memory.keys() == ["Gus", "Noor", "Pia", "Teo"]
}
