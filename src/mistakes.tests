// Mistakes that an energy manager or a meter might make, for generated tests. Some do no harm where
// they fall, such as a bad reading that's excused, so it's for the model to say which are refused.
import ../rebilling { Excusal, Reading }
import ./sites { Case, Feed, Site, Slot, Small, month_at }

pub type Source = meter | correction

pub type Mistake =
  | lost(Slot, Feed)
  | month_lost(Small, is_excused: Bool)
  | misread(Slot, Feed, Value)
  | repeated(Source, Slot, Feed, differs: Bool)
  | unknown_feed(Source, Slot)
  | off_the_grid(Source, Slot, Feed)
  | out_of_range(Source, Edge)
  | excused(Bound, Bound)
  | service_begins(Small)
  | rates_begin(Small)
  | unknown_zone

pub table Value  | tenths: Int {
  below_zero     | -1
  no_data        | -99_990
  at_the_limit   | 100_000_000
  over_the_limit | 100_000_005
}

// The intervals just outside the six months.
pub type Edge = before | after
pub type Bound = slot(Slot) | just_after(Slot) | edge(Edge)

fn edge_of(site: Site, edge: Edge) -> Moment {
  match edge {
    :before => site.clock.start_of(0) - site.interval()
    :after => site.clock.start_of(6)
  }
}

fn moment_of(site: Site, bound: Bound) -> Moment {
  match bound {
    :slot(slot) => site.start_of(slot)
    :just_after(slot) => site.start_of(slot) + 5m
    :edge(edge) => edge_of(site, edge)
  }
}

fn add(edit case: Case, source: Source, take reading: Reading) {
  match source {
    :meter => case.readings.push(reading)
    :correction => case.account.corrections.readings.push(reading)
  }
}

fn remove(edit case: Case, reading: Reading) {
  case.readings.retain(other => other.start != reading.start or other.feed != reading.feed)
}

// Makes the mistake in a case that came from `site`.
pub fn make(mistake: Mistake, site: Site, edit case: Case) {
  match mistake {
    :lost(slot, feed) => remove(edit case, site.reading(site.start_of(slot), feed, 0))
    :month_lost(index, is_excused) => {
      (start, end) = (site.clock.start_of(index), site.clock.start_of(index + 1))
      case.readings.retain(reading => not start <= reading.start < end)
      if is_excused {
        case.account.corrections.excusals.push(Excusal { start, end })
      }
    }
    :misread(slot, feed, value) => {
      reading = site.reading(site.start_of(slot), feed, value.tenths)
      remove(edit case, reading)
      add(edit case, :meter, reading)
    }
    :repeated(source, slot, feed, differs) => {
      tenths = site.draws[slot][feed % (site.last_feed + 1)]
      for each in [tenths, tenths + Int(differs)] {
        add(edit case, source, site.reading(site.start_of(slot), feed, each))
      }
    }
    :unknown_feed(source, slot) =>
      add(edit case, source, Reading { start: site.start_of(slot), feed: "a", kw: 1 })
    :off_the_grid(source, slot, feed) =>
      add(edit case, source, site.reading(site.start_of(slot) + 5m, feed, 1))
    :out_of_range(source, edge) => add(edit case, source, site.reading(edge_of(site, edge), 0, 1))
    :excused(start, end) => {
      excusal = Excusal { start: moment_of(site, start), end: moment_of(site, end) }
      case.account.corrections.excusals.push(excusal)
    }
    :service_begins(index) => case.account.contract.first_month = month_at(index)
    :rates_begin(index) => case.account.contract.rates = Map.of_pairs([(month_at(index), 9)])
    :unknown_zone => case.account.contract.time_zone = "America/Nowhere"
  }
}
