import ./groups

fn needed(text: Str) -> List<Text> {
  site = Site.parse(text)
  links = without_implied(observed_links(site, groups.group_layers(site)), site.names.size)
  links.map(link => "{site.names[link.upper]}>{site.names[link.lower]}").sorted()
}

expect needed("").is_empty()

test "a link that a chain implies is removed" {
  expect needed("1 above 4\n1 above 2\n3 below 2\n3 above 4") == ["1>2", "2>3", "3>4"]
}

test "both sides of a diamond stay" {
  expect needed("1 above 2\n1 above 3\n2 above 4\n3 above 4") == ["1>2", "1>3", "2>4", "3>4"]
}

test "a link that was observed twice is kept once" {
  expect needed("1 above 2\n2 below 1\n1 above 2") == ["1>2"]
}

test "a chain can pass through equivalent layers" {
  expect needed("1 above 4\n1 above 2\n2 same as 3\n3 above 4") == ["1>2", "3>4"]
}

test "of the links between two groups, the first in filing order stays" {
  expect needed("1 same as 2\n3 same as 4\n2 above 3\n1 above 4") == ["1>4"]
}
