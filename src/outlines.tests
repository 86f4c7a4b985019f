// Puts the analyses' answers into short texts, for tests to compare.

import ./outages { Outages }
import ./spell { History }
import ./storm { Series }

pub fn outline(series: Series) -> List<Text> {
  series.samples.map(sample => match sample.reading {
    :measured(fade) => "{fade.attenuation_db} dB"
    :off_grid => "off grid"
    :missing_cells(cells) => "{cells.size} missing"
    :overflow => "overflow"
  })
}

pub fn spells_of(history: History) -> List<Text> {
  history.spells.map(each => {
    var text = "{each.state.name} {clock(each.start)}-{clock(each.end)}"
    if each.peak is some(peak) { text.add(", {peak.attenuation_db} dB at {clock(peak.time)}") }
    if each.is_partial { text.add(", partial") }
    text
  })
}

pub fn gaps_of(outages: Outages) -> List<Text> {
  outages.gaps.map(gap => "{clock(gap.start)}-{clock(gap.end)}")
}

fn clock(moment: Moment) -> Text {
  "{moment}".trim_prefix("2027-01-07T").trim_suffix(".000Z").trim_suffix(":00")
}
