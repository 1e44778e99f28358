// Plays twins day on the page, from the welcome screen to the report.
import test_tabs { BrowserTab, css, open_tab }
import ./teacher { follow_link, learn_class }

with test_tabs

const invited = "A friend has sent you this class."

fn chosen(tab: BrowserTab) -> List<Text> { tab.texts(css("[aria-pressed=true]")) }

test "twins day can be chosen at every size, and the letter then explains it" {
  (choice, pupils, twins) = each(("4 pupils", 4, 4), ("6 pupils", 6, 4), ("8 pupils", 8, 8))
  tab = open_tab("/")
  expect chosen(tab) == ["Ordinary day", "4 pupils"] and not tab.has_text(css(".letter"), "twins")
  tab.click(choice)
  tab.click("Twins day")
  expect chosen(tab) == ["Twins day", choice] and tab.has_text(css(".letter"), "twins")
  tab.click("Meet the class")
  teacher = learn_class(tab)
  expect teacher.memory.size == pupils and teacher.twins.size == twins
}

test "twins are introduced one straight after the other, and each nameplate names the other" {
  (code, twins, haircuts) =
    each(("twins-small-417", 4, 2), ("twins-medium-417", 4, 4), ("twins-large-52", 8, 4))
  teacher = follow_link(code)
  expect teacher.twins.size == twins
  expect Set.of(teacher.memory.values().map(seen => seen.outfit[0])).size == haircuts
  for two in teacher.memory.keys().chunks(2) {
    are_alike = teacher.memory.get(two[0])?.outfit == teacher.memory.get(two[1])?.outfit
    named = two.filter_map(name => teacher.twins.get(name))
    expect named == if are_alike { two.reversed() } else { [] }
  }
}

test "a link chooses its day, and choosing the other doesn't use it up" {
  tab = open_tab("/?class=twins-small-417")
  expect chosen(tab) == ["Twins day", "4 pupils"] and tab.is_visible(invited)
  tab.click("Ordinary day")
  expect not tab.is_visible(invited)
  tab.click("Meet the class")
  teacher = learn_class(tab)
  expect teacher.twins.is_empty() and teacher.memory.keys() != ["Gus", "Noor", "Pia", "Teo"]
  tab.visit("/?class=twins-small-417")
  expect tab.is_visible(invited)
}

test "a twins link can be damaged too" {
  tab = open_tab("/?class=" + each("twins-417", "twins-small-0", "twins-twins-small-4"))
  expect tab.is_visible("That link is damaged. Here’s a new class.")
  expect chosen(tab) == ["Ordinary day", "4 pupils"]
}

test "the two days share one kept lesson, and meeting a class doesn't use up its namesake" {
  (first, second) = each(("small-417", "twins-small-417"), ("twins-small-417", "small-417"))
  tab = follow_link(first).tab
  tab.visit("/?class={second}")
  expect tab.is_visible(invited) and tab.is_visible("Carry on")
  tab.click("Meet the class")
  tab.click("Give it up")
  expect learn_class(tab).memory == follow_link(second, browser: "friend").memory
  tab.visit("/?class={first}")
  expect tab.is_visible("You’ve met that class. Here’s a new one.")
}
