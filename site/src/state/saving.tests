// races.tests has tabs that save in the same moment, and library.tests has deleting.
import test_tabs { open_blank_tab }
import ../views/helpers { other_benches, row_of }

with test_tabs

// These are spelled out, as browsers already have them. The list has taken in the first two links,
// and the second one's bench has since been edited.
const link_keys: List<(Text, Text)> = [
  ("bench-link/01a40051-6a80-7b46-9f59-6110c435be4b", "length 40\nkeys: a@1"),
  ("bench-link/01a40051-6a80-7b47-9c04-ec1cc2352340", "length 40\nkeys: b@2"),
  ("bench-link/01a40051-6a80-7b48-99e2-480ab962a1c8", "length 40\nkeys: c@3"),
]

const stored_list = """
  \{"recipes":["length 40\\nkeys: b@3","length 40\\nkeys: a@1"],
  "links_taken":["01a40051-6a80-7b46-9f59-6110c435be4b","01a40051-6a80-7b47-9c04-ec1cc2352340"],
  "last_taken":"2027-03-01T09:00:00.000252Z"\}
  """

test "benches and links that are already stored open in their order" {
  tab = open_blank_tab()
  for (key, recipe) in link_keys { tab.store(:local, key, recipe) }
  tab.store(:local, "benches", stored_list)
  tab.visit("/")
  expect row_of(tab, "keys") == "c@3"
  expect other_benches(tab).map(bench => bench.events) == ["b@3", "a@1"]
}
