import test_tabs { BrowserTab, css, wait }
import ./camera { pond_depth }
import ./game { about_to_fall_apart }
import ./hands { canvas, open_first_nest, open_with_text, play_last_word }
import ./names { EggName }
import ./players { all_moves, fern_dries_out, play_through, save_of }
import ./save { Save }

with test_tabs

fn finish(whole: Save) -> BrowserTab {
  tab = open_first_nest()
  play_last_word(tab, whole)
  tab
}

// Whose tadpoles are in the pond, by their colors. Each is wider than a step.
fn swimmers(tab: BrowserTab) -> List<Str> {
  box = tab.bounding_box(canvas)
  var colors = Set<Text>()
  for x in 0..box.width.to_int_clamped() by 12 {
    for depth in 1..pond_depth.to_int_clamped() by 12 {
      seen = tab.color_at(canvas, F64(x), box.height - F64(depth))
      colors.add("#{seen.r.hex(2)}{seen.g.hex(2)}{seen.b.hex(2)}")
    }
  }

  EggName.all.filter(egg => colors.has("{egg.color}")).map(egg => egg.label)
}

test "each living egg lets a tadpole fall into the pond, and one that has dried out doesn't" {
  set_time_limit(10m)
  tab = finish(fern_dries_out)
  expect swimmers(tab).is_empty()
  wait(6s)
  expect swimmers(tab).join(" ") == "Pearl Coral Sunny Iris Rose"
}

test "after the twentieth turn the tadpoles are counted, and the best count is kept" {
  set_time_limit(10m)
  end = fern_dries_out.replayed()
  expect end.turn() == 20 and end.eggs.map(egg => egg.drops) == [5, 5, 2, 0, 5, 5]
  tab = finish(fern_dries_out)
  wait(6s)
  expect tab.texts(css(".ending h2")) == ["5 tadpoles!"]
  expect tab.texts(css(".ending p")) == ["All but one! The frog is very proud.", "New record!"]

  // There were ten words of eight letters, eight of seven and two of six.
  expect tab.texts(css(".ending .facts dd")) == ["5 of 6", "148", "GRANDAMS"]
  expect tab.texts(css(".ending [role=alert] dl"))
    == ["Word points 1026 Tadpole points 470 Total 1496"]
  expect tab.texts(css(".eggs .lost")) == ["Fern Dried out"]
  tab.click("Next nest")
  expect tab.texts(css(".turn h2")) == ["Turn 1 of 20"]
  tab.reload()
  expect tab.has_text(css(".about-nest"), "Your best is 5 tadpoles.")
  expect not tab.has_text(css(".about-nest"), "This is nest 2.")
}

test "a single tadpole isn't plural, and has the verdict of a dry week" {
  set_time_limit(5m)
  tab = open_with_text(
    `{"nest_number":7,"traces":[[36,6,12],[22,39,31],[29,12,15],[39,5,23],[1,43,42],[15,40,44],`
      + `[12,8,19],[19,27,29],[27,33,31],[40,39,38],[33,42,18],[23,2,0],[24,22,5],[19,21,26],`
      + `[20,19,38],[19,18,21],[13,34,12],[29,32,33],[11,10,9],[9,11,7]],"hinted_turns":[]}`
  )
  expect tab.texts(css(".ending :is(h2, p)"))
    == ["1 tadpole!", "It was a dry week, but the pond won't be empty."]
  expect tab.texts(css(".ending [role=alert] dl")) == ["Word points 69 Tadpole points 70 Total 139"]
}

test "the game ends early if every egg dries out, and the nest can be tried again" {
  set_time_limit(10m)
  history = play_through(94, :shortest)
  tab = finish(save_of(history[history.size - 1]))
  wait(4s)
  expect tab.texts(css(".ending h2")) == ["No tadpoles"] and tab.count(css(".words li")) == 18
  expect tab.texts(css(".ending p"))
    == ["Longer words, traced between the eggs and the air, will keep them deeper.", "New record!"]

  // One Enter too many doesn't sweep the result away.
  tab.press("enter")
  tab.click("Try this nest again")
  expect tab.texts(css(".about-nest")) == ["This is nest 94."]
    and tab.count(css(".drops .full")) == 30
}

test "the card says that the foam fell apart, and gives a verdict only after twenty words" {
  set_time_limit(120s)
  words = each(1, 19, 20)
  position = about_to_fall_apart(turns: words - 1)
  end = position.play(all_moves(position)[0]).after
  expect end.turn() == words and end.living_eggs() == 6
  reason = "The foam fell apart, and left no room for a word."
  expect remarks(end).join(" ")
    == if words < 20 { reason } else { "{reason} Every egg hatched. It was a perfect nest." }
}
