import test_tabs { BrowserTab, wait }
import ./hands { canvas, open_with_save }
import ./players { tall_nest }

with test_tabs

fn shows_skin(tab: BrowserTab, y: F64) -> Bool {
  List.filled_by(60, i => 560.0 + 4.0 * F64(i)).any(x => {
    seen = tab.color_at(canvas, x, y)
    "#{seen.r.hex(2)}{seen.g.hex(2)}{seen.b.hex(2)}" == skin
  })
}

test "on a tall nest, the frog's head is near the top of the picture and doesn't run off it" {
  set_time_limit(5m)
  tab = open_with_save(tall_nest)
  wait(300ms)
  expect shows_skin(tab, 40.0) and not shows_skin(tab, 0.0)
}
