// What the map shows.
import test_tabs { css }
import ./audio { Audio }
import ./kit/listener { Listener }
import ./kit/playing { started, wait_ticks }

with test_tabs, Audio = Listener {}

test "the map shows where the tunes meet, and the way that the band went" {
  tab = started()
  wait_ticks(30)
  tab.click("Ribbon of Fjordinary")
  expect tab.count(css(".map-bridge")) == 2 and tab.count(css(".trail")) == 2
  for line in [
    ".map-bridge rect[x='40.63%'][width='9.38%'][y='7'][height='14']",
    ".map-bridge rect[x='59.38%'][width='9.38%'][y='21'][height='14']",
    ".trail[x1='0.00%'][x2='25.00%'][y1='7']",
    ".leap[x1='25.00%'][y1='7'][y2='35']",
    ".trail[x1='25.00%'][x2='100.00%'][y1='35']",
    ".finish[x1='87.50%']",
  ] {
    expect tab.count(css(line)) == 1
  }
}
