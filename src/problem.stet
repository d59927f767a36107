import time { YearMonth }
import ./units { max_kw }

// A moment on the site's clock, in RFC 3339 form, so that it can be looked up in a meter's export.
pub type SiteTime = Text

// Why the bills can't be recalculated. In each case, carrying on could give a wrong amount.
pub type Problem =
  | unknown_time_zone(name: Text)
  | before_service(month: YearMonth)
  | no_rate(month: YearMonth)
  | unknown_feed(feed: Text)
  | off_the_grid(at: SiteTime)
  | conflicting_readings(feed: Text, at: SiteTime)
  | missing_reading(feed: Text, at: SiteTime)
  | negative_reading(feed: Text, at: SiteTime)
  | demand_too_high(at: SiteTime)
  | missing_interval(at: SiteTime)
  | missing_month(month: YearMonth)
  | empty_excusal(start: SiteTime)
  | stray_correction(start: SiteTime)

Problem is Shown {
  fn text(self) -> Text {
    match self {
      :unknown_time_zone(name) => "there's no time zone called \"{name}\""
      :before_service(month) =>
        "there's a bill or reading in {month}, before the first month of service"
      :no_rate(month) => "the contract has no rate for {month}"
      :unknown_feed(feed) => "the contract has no feed called \"{feed}\""
      :off_the_grid(at) => "no interval starts at {at}"
      :conflicting_readings(feed, at) => "feed \"{feed}\" is given two different values at {at}"
      :missing_reading(feed, at) => "feed \"{feed}\" has no reading at {at}; {remedy}"
      :negative_reading(feed, at) => "feed \"{feed}\" reads below zero at {at}; {remedy}"
      :demand_too_high(at) => "the demand at {at} is over {max_kw.with_commas()} kW; {remedy}"
      :missing_interval(at) =>
        "there are no readings at {at}; supply them, excuse the interval or allow gaps"
      :missing_month(month) =>
        "a bill depends on {month}, which has no readings that aren't excused"
      :empty_excusal(start) => "the excusal at {start} has to end after it starts"
      :stray_correction(start) => "the correction at {start} is outside the months of the readings"
    }
  }
}

const remedy = "correct the reading or excuse the interval"
