// The button that puts the gates back. The tests start from the page as it opens.
import test_tabs { BrowserTab, css, wait }
import ../scene/night { up }
import ./helpers/looking { color_at, is_red, is_trodden, look }
import ./helpers/opening { first_evening, move_sixteen_gates, open_town, wind_to }
import ./helpers/pointing { east_north, press }
import ./helpers/reading { are_gates_as_new, has_tool, refusal, report, sentence, street_used }

with test_tabs

fn button(tab: BrowserTab) -> Text { tab.texts(css(".put-back")).join("|") }

test "the button counts a bridge and an alley, puts both back with one report, and goes" {
  set_time_limit(8m)
  tab = open_town()
  figures = tab.texts(css(".stretch b"))
  expect button(tab) == "" and street_used(tab) == "9,801 m"
  tab.click("Block Goose Bridge")
  expect button(tab) == "Put back 1 gate"
  tab.click("Open Mitten Alley")
  expect street_used(tab) == "9,768 m"
  tab.click("Put back 2 gates")
  expect report(tab) == sentence("1,322", "87 m less far", "33 m more")
  expect tab.is_visible("Block Goose Bridge") and tab.is_visible("Open Mitten Alley")
  expect button(tab) == "" and tab.texts(css(".stretch b")) == figures
}

test "bridges that nobody uses reopen, and nobody goes another way" {
  set_time_limit(8m)
  tab = open_town()
  for name in ["Mill", "Ferry"] { tab.click("Block {name} Bridge") }
  tab.click("Put back 2 gates")
  expect are_gates_as_new(tab) and report(tab) == "Nobody goes another way."
}

test "sixteen gates go back at once" {
  set_time_limit(8m)
  tab = open_town()
  move_sixteen_gates(tab)
  expect street_used(tab) == "9,552 m"
  tab.click("Put back 16 gates")
  expect are_gates_as_new(tab) and report(tab) == sentence("11,080", "236 m less far", "249 m more")
}

test "a drift isn't counted and stays where it lies, and the tool stays in hand" {
  set_time_limit(8m)
  tab = open_town()
  tab.click("Snowdrifts")
  press(tab, east_north(-48, 30))
  expect button(tab) == ""
  tab.click("Block Market Bridge")
  tab.click("Open Candle Alley")
  expect street_used(tab) == "9,667 m"
  tab.click("Put back 2 gates")
  expect report(tab) == sentence("5,155", "21 m less far", "61 m more")
  expect street_used(tab) == "9,728 m" and tab.is_visible("Clear 1 drift") and has_tool(tab)
  press(tab, east_north(-48, 30))
  expect street_used(tab) == "9,801 m"
}

test "the keyboard presses it, the stretch stays, and the keys still work once it's gone" {
  set_time_limit(8m)
  tab = open_town()
  for gate in ["Block Chapel Bridge", "Open Candle Alley", "Open Holly Alley"] { tab.click(gate) }
  tab.type("Extra walking accepted", "60")
  expect street_used(tab) == "9,004 m"
  tab.press_in("Put back 3 gates", each("enter", "space"))
  expect report(tab) == sentence("7,149", "15 m farther", "36 m more")
  expect tab.texts(css(".stretch output")) == ["60%"]
  expect tab.texts(css(".stretch b"))[..2] == ["9,040 m", "3,143 m"]
  tab.press("p")
  expect tab.is_visible("Play")
}

test "the count follows a gate's own button, and lasts through the night but not into a new town" {
  set_time_limit(8m)
  tab = open_town()
  tab.click("Block Goose Bridge")
  expect button(tab) == "Put back 1 gate"
  tab.click("Reopen Goose Bridge")
  expect button(tab) == ""
  tab.click("Block Goose Bridge")
  figures = tab.texts(css(".stretch b"))
  wind_to(tab, 1000)
  wait(22s)
  expect tab.texts(css(".stretch b")) != figures and button(tab) == "Put back 1 gate"
  tab.press("p")
  tab.click("New town")
  expect button(tab) == ""
}

test "a press that would cut off houses is refused, and changes nothing, not even the report" {
  set_time_limit(8m)
  tab = open_town()
  tab.click("Block Goose Bridge")
  tab.click("Open Mitten Alley")
  tab.click("Snowdrifts")
  press(tab, east_north(-340, 97))
  before = tab.texts(css(".changes, .stretch, .report"))
  tab.click("Put back 2 gates")
  expect refusal(tab).ends_with("An alley has to stay open, or 3 houses would be cut off.")
  expect tab.texts(css(".changes, .stretch, .report")) == before
  expect tab.is_visible("Reopen Goose Bridge") and tab.is_visible("Shut Mitten Alley")

  tab.click("Clear 1 drift")
  tab.click("Put back 2 gates")
  expect are_gates_as_new(tab) and refusal(tab) == "" and street_used(tab) == "9,801 m"
}

test "after a press, the bar swings aside and the footprints cross the bridge again" {
  set_time_limit(8m)
  (tab, town) = (open_town(), first_evening().town)
  market = town.streets[town.gates[2].street]
  bar = town.corners[market.a].mix(town.corners[market.b], 11 / F32(market.meters)) + up * 1.3
  tab.click("Pause")
  tab.click("Block Market Bridge")
  wind_to(tab, 1000)
  wait(2s)
  look(tab)
  expect is_red(color_at(tab, bar)) and not is_trodden(color_at(tab, town.middle_of(market)))
  tab.click("Put back 1 gate")
  wind_to(tab, 1000)
  wait(2s)
  look(tab)
  expect not is_red(color_at(tab, bar)) and is_trodden(color_at(tab, town.middle_of(market)))
}

test "a companion stays, with a card that follows" {
  set_time_limit(8m)
  tab = open_town()
  tab.click("Pause")
  press(tab, east_north(-120, 180))
  card = tab.texts(css(".companion :is(h2, dd)"))
  tab.click("Block Goose Bridge")
  expect card.size == 3 and tab.texts(css(".companion :is(h2, dd)")) != card
  tab.click("Put back 1 gate")
  expect tab.texts(css(".companion :is(h2, dd)")) == card
}
