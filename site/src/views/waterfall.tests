import test_tabs { css }
import ../pages { choose_bar, choose_step, open_small_firm }

with test_tabs

test "each bar is labeled with its step's amount" {
  tab = open_small_firm()
  expect tab.texts(css(".waterfall .figure")).join(" ")
    == "$5.7k $600 −$300 −$400 +$150 −$300 −$240 $4.0k −$720 $1.6k $1.7k"
}

test "each bar is drawn between the right levels" {
  tab = open_small_firm()
  tops = [5700, 5700, 5100, 4800, 4550, 4550, 4250, 4010, 4010, 3290, 1740]
  bottoms = [0, 5100, 4800, 4400, 4400, 4250, 4010, 0, 3290, 1740, 0]
  whole = tab.bounding_box(css(".waterfall .step-standard .bar"))
  for i, step in Step.all {
    box = tab.bounding_box(css(".waterfall .step-{step.name} .bar"))
    expect (box.y - whole.y - whole.height * F64(5700 - tops[i]) / 5700.0).abs() < 1.0
    expect (box.height - whole.height * F64(tops[i] - bottoms[i]) / 5700.0).abs() < 1.0
  }
}

test "a gain that rises above the standard value stays inside the chart" {
  tab = open_small_firm()
  choose_bar(tab, "client", "Acme")
  choose_bar(tab, "partner", "Quinn")
  expect (tab.attribute("Billed: $650.00", "style") else "").contains("--size: 100")
}

test "the chosen step is explained, with its exact amount" {
  tab = open_small_firm()
  choose_step(tab, :overrun)
  expect tab.texts(css(".caption"))
    == ["Fixed-fee overruns: $400.00. Work that a fixed fee didn't cover."]
}
