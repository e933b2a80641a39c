// The slider that sets the stretch, and the figures under it.
import test_tabs { css }
import ../state/tonight
import ../town/evening { Evening }
import ../town/slow_models { plain_figures }
import ./helpers/opening { open_town }

with test_tabs

fn figures_at(stretch: Int) -> List<Text> {
  figures = plain_figures(Evening(tonight.first_seed, stretch))
  [
    "{figures.used.with_commas()} m",
    "{(figures.unmerged - figures.used).with_commas()} m",
    "{figures.longest_detour}%",
  ]
}

test "the slider sets the stretch, and the figures follow it" {
  set_time_limit(8m)
  tab = open_town()
  expect tab.texts(css(".stretch output")) == ["25%"]
    and tab.texts(css(".stretch b")) == figures_at(25)
  tab.type("Extra walking accepted", "70")
  expect tab.texts(css(".stretch output")) == ["70%"]
    and tab.texts(css(".stretch b")) == figures_at(70)

  // Nobody happens to need all of that stretch.
  expect tab.texts(css(".stretch b"))[2] == "57%"
  tab.type("Extra walking accepted", "0")
  expect tab.texts(css(".stretch b"))[2] == "0%"
}
