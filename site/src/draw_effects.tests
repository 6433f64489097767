import test_tabs { wait }
import ./badges { read_drops }
import ./hands { open_first_nest, play_word }
import ./players { after_words }

with test_tabs

test "a drop floats up from each egg whose water changes, and shows what it lost or gained" {
  set_time_limit(5m)
  tab = open_first_nest()
  tab.resize(1280, 800, pixel_ratio: 2.0)
  play_word(tab, "torch")
  words: List<Str> = ["torch", "par", "bolero"]
  for (turn, description) in [(2, "Iris red −1"), (3, "Iris blue +1")] {
    position = after_words(1, words[..turn])
    play_word(tab, words[turn - 1])
    sooner = read_drops(tab, position)
    wait(500ms)
    later = read_drops(tab, position)
    expect (sooner + later).map(drop => drop.description) == [description, description]
    expect later[0].height > sooner[0].height
    wait(1s)
    expect read_drops(tab, position).is_empty()
  }
}
