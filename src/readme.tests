// Follows README.md's example on the page, taking its figures and what it quotes from that file.
import test_tabs { css }
import server/scenarios
import ./helpers { on_day, signed_in }
import ./main { play }

const readme: Str = embed "../README.md"

// The example's table and its quotations are indented under their steps.
fn lines_after(mark: Str) -> List<Text> {
  readme.lines().filter_map(line => line.strip_prefix("   {mark} ").map(rest => Text(rest)))
}

test "README.md's example runs as shown" with scenarios, test_tabs {
  set_time_limit(5m)
  play(() => {
    [announced, on_card, headline, peak, caution] =
      lines_after(">") else panic("it should quote five lines")

    tab = signed_in("admin").open_tab("/")
    tab.click("Lanes")
    tab.click("Add a lane")
    tab.type("Lane name", "Temple Lane")
    tab.type("Area or ward", "Kothrud")
    tab.click("Add lane")

    tab.click("Tallies")
    for row in lines_after("|")[1..] {
      [weeks, served, separated] =
        row.words().list().filter_map(word => word.to_int()) else panic("a row has three numbers")
      tab.click("Add a tally")
      tab.type(css("dialog [role=combobox]"), "Temple")
      tab.click(css("dialog [role=option]"))
      tab.type(css("dialog [type=date]"), "{on_day(-7 * weeks)}")
      tab.type("Homes served", "{served}")
      tab.type("Homes separating", "{separated}")
      tab.click("Save")
    }

    tab.click("Visits")
    tab.click("Record a visit")
    tab.type("Lane", "Temple Lane, Kothrud")
    tab.type("Day you went door to door", "{on_day(-7 * 4)}")
    tab.click("Record visit")
    expect tab.is_visible(announced)

    tab.click("Slipped")
    expect tab.texts(css("#slipped dd")) == ["40%", "70%", "41%"] and tab.is_visible(on_card)

    tab.click("Curve")
    for line in [headline, peak, caution] { expect tab.is_visible(line) }
  })
}
