// Each station's rise between the cursors, before and after the analyst's decisions.
import ../rules/trend { Trend, fit_trend }
import ./selection
import ./study
import ./timeline

pub data Rise { before: Trend?, after: Trend? }

pub live all = List.filled_by(study.network.stations.size, at => Rise {
  before: fit_trend(study.network.stations[at].levels, timeline.cursors.low, timeline.cursors.high),
  after: fit_trend(study.results.levels[at], timeline.cursors.low, timeline.cursors.high),
})

pub live chosen = @all[selection.station]
