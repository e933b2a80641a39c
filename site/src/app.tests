// Finding a GPU, and losing it. The rest of the page is tested in page_tests/.
import shading { vec2 }
import test_tabs { open_tab, wait }
import ./page_tests/helpers/looking { color_at, is_bright, look }
import ./page_tests/helpers/opening { open_town }

with test_tabs

test "the evening carries on when a lost GPU comes back" {
  set_time_limit(8m)
  tab = open_town()
  tab.click("Block Mill Bridge")
  tab.lose_gpu()
  wait(8s)
  look(tab)
  expect tab.is_visible("Reopen Mill Bridge") and is_bright(color_at(tab, vec2(-18, 0)))
}

test "a browser that has no GPU is told so" {
  tab = open_tab("/")
  wait(1s)
  expect tab.is_visible("This page needs a browser that has WebGPU.")
}
